import test_tabs { BrowserTab, css, open_tab }
import ../rules/fixtures { sheet_of, three_rooms }
import ./driving { open_with, row_of, statuses }

with test_tabs

fn open_setup() -> BrowserTab {
  children = [(7, "Red", "3-5"), (9, "Red", "3-5"), (9, "Red", "3-5"), (9, "Red", "3-5")]
  tab = open_with(sheet_of(children, [("Ann", "Red", "3-6, Green 5-6")]))
  tab.click("Rooms and ratios")
  tab
}

fn refusal(tab: BrowserTab) -> Text {
  tab.click("Save")
  tab.texts(css("dialog .alert")).join("")
}

test "an age group can be added between two others" {
  set_time_limit(120s)
  tab = open_setup()
  tab.click("Add an age group")
  expect refusal(tab).starts_with("Each ratio needs an age")
  tab.type("First age of ratio 4", "5")
  tab.type("Children per adult in ratio 4", "6")
  expect refusal(tab) == "Two ratios start at the same age."
  tab.type("First age of ratio 4", "7")
  expect refusal(tab).ends_with("can't be stricter.")
  tab.type("Children per adult in ratio 4", "4")
  tab.click("Save")
  expect tab.texts(css(".present"))[0] == "4 children at 1:4 (youngest 7)"
  expect statuses(tab)[0] == "Covered"
}

test "a room keeps its people and its visits under a new name and capacity" {
  set_time_limit(120s)
  tab = open_setup()
  tab.type("Name of room 1", "Library")
  tab.type("Capacity of room 1", "0")
  expect refusal(tab) == "Library has to hold from 1 to 999 children."
  tab.type("Capacity of room 1", "3")
  tab.type("Name of room 3", "Room 12")
  tab.click("Remove room 2")
  tab.click("Save")
  expect row_of(tab, "Ann").starts_with("Ann|Library|")
  expect tab.texts(css(".staff .part")) == ["3:00–6:00", "Room 12 5:00–6:00"]
  expect tab.texts(css(".overflow .title")) == ["Library, 3:00–5:00"]
}

test "a room that's in use can't be removed, even if another is added" {
  set_time_limit(120s)
  tab = open_setup()
  tab.click("Remove room 3")
  tab.click("Add a room")
  expect refusal(tab).starts_with("Each room needs a name")
  tab.type("Name of room 3", "Gym")
  tab.type("Capacity of room 3", "30")
  expect refusal(tab).starts_with("A room can't be removed")
  tab.press("escape")
  expect tab.is_disabled("Undo")
}

test "ratios that another tab has changed can't be overwritten" {
  set_time_limit(120s)
  first = open_setup()
  second = open_tab("/")
  second.click("Rooms and ratios")
  second.type("Children per adult in ratio 1", "1")
  second.click("Save")
  expect first.is_disabled("Save")
}

test "a blank title, or a name that a room can't have, keeps the form open and changes nothing" {
  set_time_limit(120s)
  unfit = "Each room needs a name, other than “break”, with no comma or semicolon."
  tab = open_with(three_rooms())
  tab.click("Rooms and ratios")
  tab.type("Title", "")
  expect refusal(tab) == "The sheet needs a title."
  tab.type("Title", "Spring")
  for (name, reason) in [
    ("Break", unfit),
    ("Art, music", unfit),
    ("oak", "Each room needs a name of its own."),
  ] {
    tab.type("Name of room 2", name)
    expect refusal(tab) == reason
  }

  tab.click("Cancel")
  expect tab.count(css("dialog")) == 0 and tab.is_disabled("Undo")
}
