import test_tabs { BrowserTab, css }
import ../rules/fixtures { three_rooms }
import ../rules/rooms { Room }
import ../rules/sheet { Sheet }
import ./driving { cell_of, open_with, statuses, type_in }

with test_tabs

fn room_of(tab: BrowserTab, name: Str) -> Text { tab.texts(cell_of(name, "Room"))[0] }

fn with_room_names(names: [Str]) -> Sheet {
  var sheet = three_rooms()
  sheet.set_rooms(List.filled_by(3, i => Room { ..sheet.rooms[i], name: names[i] }))
  sheet
}

test "typing a room's name, or how it begins, moves a child there" {
  set_time_limit(120s)
  tab = open_with(three_rooms())
  for typed in ["Maple\n", "m\n"] {
    type_in(tab, "Kid 1", "Room", typed)
    expect room_of(tab, "Kid 1") == "Maple" and statuses(tab) == List.filled(5, "1 h 30 min short")
    tab.press("ctrl+z")
    expect room_of(tab, "Kid 1") == "Acorn" and tab.is_disabled("Undo")
  }

  type_in(tab, "Kid 1", "Room", "Pine\n")
  expect room_of(tab, "Kid 1") == "Acorn" and tab.has_text(css(".toast"), "“Pine”")
}

test "typing a room's name moves an adult there" {
  set_time_limit(120s)
  tab = open_with(three_rooms())
  type_in(tab, "Bo", "Room", "oak\t")
  expect room_of(tab, "Bo") == "Oak" and statuses(tab) == List.filled(5, "3 h short")
}

test "a whole name is its own room's, though it begins another's" {
  set_time_limit(120s)
  tab = open_with(with_room_names(["Room 10", "Room 2", "Room 1"]))
  type_in(tab, "Bo", "Room", "Room\n")
  expect room_of(tab, "Bo") == "Room 2" and tab.has_text(css(".toast"), "“Room”")
  for name in ["Room 1", "Room 10"] {
    type_in(tab, "Bo", "Room", "{name}\n")
    expect room_of(tab, "Bo") == name
  }
}
