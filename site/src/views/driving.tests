import json
import test_tabs { BrowserTab, css, in_row, open_tab, role }
import ../rules/roster { Roster }
import ../rules/sheet { Sheet }
import ../rules/spans { Weekday }

pub fn save_in_other_tab(tab: BrowserTab, sheet: Sheet) {
  tab.store(:unsent, "sheet", json.encode(sheet))
}

pub fn open_with(sheet: Sheet) -> BrowserTab {
  tab = open_tab("/")
  save_in_other_tab(tab, sheet)
  tab
}

pub fn saved_sheet(tab: BrowserTab) -> Sheet {
  json.decode<Sheet>(tab.stored(:unsent, "sheet") else panic("nothing is saved"))
}

// Makes the change that typing in this cell should make, without the page.
pub fn set_cell(edit sheet: Sheet, name: Str, heading: Str, text: Str) {
  roster = if sheet.staff.any(it => it.name == name) { Roster.staff } else { Roster.children }
  row = roster.entries(sheet).first_where(it => it.name == name) else panic("there's no such row")
  day = Weekday.all.find_where(it => it.label == heading)
  var entry = copy row
  match heading {
    "Name" => entry.name = text
    "Age" => entry.age = text
    "Room" => entry.room = text
    else => entry.days[day else panic("there's no such column")] = text
  }

  roster.enter(edit sheet, entry)
}

pub fn show_day(tab: BrowserTab, day: Str) { tab.click(css("[role=tab] strong", text: day)) }

pub fn statuses(tab: BrowserTab) -> List<Text> { tab.texts(css(".day-status")) }

// Returns a row's cells, with a bar between them.
pub fn row_of(tab: BrowserTab, name: Str) -> Text {
  tab.texts(in_row(name, css(".roster td"))).join("|")
}

pub fn cell_of(name: Str, heading: Str) -> Text {
  in_row(name, css(".roster td[data-label={heading}]"))
}

// Types a key at a time, wherever the focus is.
pub fn press_keys(tab: BrowserTab, text: Str) {
  for letter in text.chars {
    tab.press(match letter {
      '\n' => "enter"
      '\t' => "tab"
      ' ' => "space"
      else => "{letter}"
    })
  }
}

pub fn type_in(tab: BrowserTab, name: Str, heading: Str, text: Str) {
  tab.click(cell_of(name, heading))
  press_keys(tab, text)
}

pub fn paste_rows(tab: BrowserTab, roster: Roster, rows: Str) {
  tab.click("Paste {roster.name}")
  tab.paste("Rows", rows)
  tab.click("Add these")
}

pub fn toggle_filter(tab: BrowserTab, room: Str) {
  tab.click(css(`button[aria-label^="Filter by Room"]`))
  tab.click(role(:checkbox, room))
  tab.press("escape")
}

// Returns how many children the grid lists, and what it says above them.
pub fn listing(tab: BrowserTab) -> (Int, Text) {
  (tab.count(css(".children .room-name")), tab.texts(css(".showing")).join(""))
}

pub fn kept(tab: BrowserTab) -> List<Text> { tab.texts(css(".kept .title")) }

pub fn choose_rooms(tab: BrowserTab, guest: Str, host: Str) {
  tab.click("Add a merger")
  tab.type("Room that closes", guest)
  tab.type("Room that it joins", host)
}

// Returns the reason for a refusal, which is empty if there's none.
pub fn save_time(tab: BrowserTab, time: Str) -> Text {
  tab.type(role(:field, "Time"), time)
  tab.click("Save")
  tab.texts(css("dialog .alert")).join("")
}
