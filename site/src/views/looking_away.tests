import test_tabs { BrowserTab, css }
import ../rules/fixtures { acorn, three_rooms }
import ../rules/sample { sample_sheet }
import ../rules/sheet { Sheet }
import ./driving {
  open_with, press_keys, save_in_other_tab, saved_sheet, set_cell, toggle_filter, type_in,
}

with test_tabs

// When a window loses the focus, its field hears a blur and stays the page's focused element.
fn look_away(tab: BrowserTab, meanwhile: [Sheet]) {
  tab.fire_event(css("td input, td select"), "blur")
  tab.hide()
  for sheet in meanwhile { save_in_other_tab(tab, sheet) }
  tab.show()
}

test "any cell waits, unsaved, while another tab is looked at" {
  set_time_limit(240s)
  tab = open_with(three_rooms())
  for (name, heading, begun, rest, whole) in [
    ("Kid 4", "Monday", "3-5", ":45", "3-5:45"),
    ("Kid 4", "Friday", "3-", "4", "3-4"),
    ("Kid 4", "Age", "1", "0", "10"),
    ("Kid 4", "Room", "Ma", "ple", "Maple"),
    ("Ann", "Room", "\nO", "ak", "Oak"),
    ("Ann", "Name", "Ann", "ie", "Annie"),
    ("Ann", "Monday", "3-6", ", break 4-5", "3-6, break 4-5"),
  ] {
    var sheet = three_rooms()
    type_in(tab, name, heading, begun)
    look_away(tab, [])
    expect saved_sheet(tab) == sheet and tab.count(css(".toast")) == 0
    press_keys(tab, "{rest}\n")
    set_cell(edit sheet, name, heading, whole)
    expect saved_sheet(tab) == sheet
    tab.press("ctrl+z")
    expect saved_sheet(tab) == three_rooms() and tab.is_disabled("Undo")
  }
}

test "whatever another tab does to her row or the others, finishing changes just her cell" {
  set_time_limit(240s)
  (name, heading, text) = each(
    ("Kid 2", "Tuesday", "1-2"),
    ("Kid 2", "Name", "Zoe"),
    ("Kid 2", "Age", "12"),
    ("Kid 2", "Room", "Oak"),
    ("Kid 1", "Room", "Oak"),
  )
  tab = open_with(three_rooms())
  toggle_filter(tab, "Acorn")
  tab.click(css(".children th button", text: "Age"))
  type_in(tab, "Kid 2", "Monday", "3-5")
  var sheet = three_rooms()
  set_cell(edit sheet, name, heading, text)
  look_away(tab, [sheet])
  expect saved_sheet(tab) == sheet and tab.value(css("td input")) == "3-5"
  press_keys(tab, ":45\n")
  set_cell(edit sheet, if heading == "Name" { text } else { "Kid 2" }, "Monday", "3-5:45")
  expect saved_sheet(tab) == sheet
  expect tab.count(css(".children .room-name")) == sheet.children.count(it => it.room == acorn)
}

test "her cell stays open though another tab takes her out of the search" {
  set_time_limit(120s)
  tab = open_with(three_rooms())
  tab.type("Find a child", "Acorn")
  type_in(tab, "Kid 2", "Name", "Ann")
  var sheet = three_rooms()
  set_cell(edit sheet, "Kid 2", "Room", "Oak")
  look_away(tab, [sheet])
  press_keys(tab, "ie\n")
  set_cell(edit sheet, "Kid 2", "Name", "Annie")
  expect saved_sheet(tab) == sheet and tab.is_visible("Showing 3 of 18 children")
}

test "if she's gone when the tab is come back to, the rest of the entry goes to nobody" {
  set_time_limit(240s)
  var removed = three_rooms()
  removed.remove_child(4)
  var replaced = three_rooms()
  set_cell(edit replaced, "Kid 4", "Name", "Newcomer")

  // A new child may be given her id, and another sheet has ids of its own.
  meanwhile: List<Sheet> = match each("removed", "replaced", "another sheet") {
    "removed" => [removed]
    "replaced" => [removed, replaced]
    else => [sample_sheet()]
  }

  tab = open_with(three_rooms())
  type_in(tab, "Kid 4", "Name", "Ann")
  look_away(tab, meanwhile)
  press_keys(tab, "ie\n")
  expect tab.has_text(css(".toast"), "Not changed.")
  type_in(tab, if meanwhile[0] == removed { "Kid 2" } else { "Ivy Chen" }, "Age", "")
  expect saved_sheet(tab) == meanwhile.last()
}
