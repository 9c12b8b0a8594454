// The search and the room filter.
import test_tabs { BrowserTab, css, open_tab }
import ../rules/fixtures { oak_and_maple, sheet_of, small_program }
import ./driving { cell_of, listing, open_with, row_of, save_in_other_tab, toggle_filter }

with test_tabs

test "an edit in a search's results goes to the child who was found" {
  set_time_limit(120s)
  tab = open_with(small_program())
  tab.type("Find a child", "4:00")
  tab.click(cell_of("Kid 3", "Monday"))
  tab.press("delete")
  tab.type("Find a child", "")
  expect row_of(tab, "Kid 3").starts_with("Kid 3|9|Red||")
  expect row_of(tab, "Kid 1").starts_with("Kid 1|9|Red|3:00–5:00|")
}

fn rename_first_room(tab: BrowserTab, name: Str) {
  tab.click("Rooms and ratios")
  tab.type("Name of room 1", name)
  tab.click("Save")
}

test "renaming the room that's being filtered on lists everybody again" {
  set_time_limit(120s)
  tab = open_tab("/")
  toggle_filter(tab, "Acorn")
  expect listing(tab) == (9, "Showing 9 of 34 children")
  rename_first_room(tab, "Library")
  expect listing(tab) == (34, "")
}

test "however a name stops being a room's, it leaves the filter for good, and the rest stay" {
  set_time_limit(120s)
  sheet = sheet_of([(9, "Red", "3-5"), (9, "Blue", "3-5"), (9, "Blue", "3-4")], [])
  var without_green = copy sheet
  without_green.set_rooms(sheet.rooms[..2])
  tab = open_with(sheet)

  // The room is removed, or the whole sheet is replaced, and then it's back.
  for changed in [without_green, oak_and_maple(List.filled(3, ("Kim", "Oak", "3-6")), [])] {
    toggle_filter(tab, "Green")
    expect listing(tab).0 == 0
    for saved in [changed, sheet] {
      save_in_other_tab(tab, saved)
      expect listing(tab) == (3, "")
    }
  }

  // A new name is undone and redone. It has the marks that a filter is written with.
  rename_first_room(tab, "Art: 100%")
  for room in ["Art: 100%", "Blue"] { toggle_filter(tab, room) }
  tab.type("Find a child", "5:00")
  expect listing(tab).0 == 2
  for button in ["Undo", "Redo"] {
    tab.click(button)
    expect tab.texts(css(".children .room-name")) == ["Blue"]
    expect tab.is_visible("Filter by Room (1)")
  }
}
