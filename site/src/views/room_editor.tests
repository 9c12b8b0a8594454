import test_tabs { BrowserTab, css, open_tab }
import ../rules/fixtures { three_rooms }
import ../rules/rooms { Room }
import ../rules/sheet { Sheet }
import ./driving { cell_of, open_with, press_keys, save_in_other_tab, statuses, type_in }

with test_tabs

fn room_of(tab: BrowserTab, name: Str) -> Text { tab.texts(cell_of(name, "Room"))[0] }

fn with_room_names(names: [Str]) -> Sheet {
  var sheet = three_rooms()
  sheet.set_rooms(List.filled_by(3, i => Room { ..sheet.rooms[i], name: names[i] }))
  sheet
}

test "typing a room's name, or how it begins, moves a child there" {
  set_time_limit(120s)
  tab = open_with(three_rooms())
  for typed in ["Maple\n", "m\n"] {
    type_in(tab, "Kid 1", "Room", typed)
    expect room_of(tab, "Kid 1") == "Maple" and statuses(tab) == List.filled(5, "1 h 30 min short")
    tab.press("ctrl+z")
    expect room_of(tab, "Kid 1") == "Acorn" and tab.is_disabled("Undo")
  }

  type_in(tab, "Kid 1", "Room", "Pine\n")
  expect room_of(tab, "Kid 1") == "Acorn" and tab.has_text(css(".toast"), "“Pine”")
}

test "typing a room's name moves an adult there" {
  set_time_limit(120s)
  tab = open_with(three_rooms())
  type_in(tab, "Bo", "Room", "oak\t")
  expect room_of(tab, "Bo") == "Oak" and statuses(tab) == List.filled(5, "3 h short")
}

test "a whole name is its own room's, though it begins another's" {
  set_time_limit(120s)
  tab = open_with(with_room_names(["Room 10", "Room 2", "Room 1"]))
  type_in(tab, "Bo", "Room", "Room\n")
  expect room_of(tab, "Bo") == "Room 2" and tab.has_text(css(".toast"), "“Room”")
  press_keys(tab, "Room 1\n")
  expect room_of(tab, "Bo") == "Room 1"
  type_in(tab, "Bo", "Room", "Room 10\n")
  expect room_of(tab, "Bo") == "Room 10"
}

test "however a Room cell is opened and left, it saves the room that was meant, or says it didn't" {
  set_time_limit(240s)
  (name, opening, ending) = each(
    ("Kid 11", "", "\n"),
    ("Cy", "", "click"),
    ("Cy", "f2", "\t"),
    ("Kid 11", "enter", "leave"),
  )
  sheet = with_room_names(["Art room", "Art", "A"])
  tab = open_tab("/")

  // Both start in A, which is the last room and begins the others.
  for (typed, meant) in [
    ("art", "Art"), ("ART ROOM", "Art room"), ("Art r", "Art room"), ("a", "A"),
    ("Ar", ""), ("Art rooms", ""), ("room", ""), ("xArt", ""),
  ] {
    save_in_other_tab(tab, sheet)
    tab.click(cell_of(name, "Room"))
    if not opening.is_empty() { tab.press(opening) }
    press_keys(tab, typed)
    match ending {
      "click" => tab.click(cell_of(name, "Monday"))
      "leave" => tab.click("Find a child")
      else => press_keys(tab, ending)
    }

    expect room_of(tab, name) == if meant.is_empty() { "A" } else { meant }
    expect ending != "leave" or tab.is_focused("Find a child")
    expect tab.count(css(".toast", showing: "“{typed}”")) == if meant.is_empty() { 1 } else { 0 }
  }
}

test "a room can be pasted or chosen from the list, and Escape gives up what was typed" {
  set_time_limit(120s)
  tab = open_with(three_rooms())
  type_in(tab, "Kid 1", "Room", "Oa")
  tab.press("escape")
  expect room_of(tab, "Kid 1") == "Acorn" and tab.count(css(".toast")) == 0

  for key in ["enter", "down", "enter"] { tab.press(key) }
  tab.paste(css(":focus"), "oak")
  tab.double_click(cell_of("Kid 3", "Room"))
  tab.type(css("td select"), "Maple")
  tab.press("tab")
  expect ["Kid 1", "Kid 2", "Kid 3"].map(it => room_of(tab, it)) == ["Maple", "Oak", "Maple"]
}

test "the start of a name can be typed but not pasted, and the move is undone and redone by key" {
  set_time_limit(120s)
  tab = open_with(three_rooms())
  tab.click(cell_of("Kid 1", "Room"))
  tab.paste(css(":focus"), "Map")
  expect room_of(tab, "Kid 1") == "Acorn" and tab.is_disabled("Undo")
  press_keys(tab, "Map\n")
  expect room_of(tab, "Kid 1") == "Maple"
  tab.press("ctrl+z")
  expect room_of(tab, "Kid 1") == "Acorn"
  tab.press("ctrl+shift+z")
  expect room_of(tab, "Kid 1") == "Maple"
}
