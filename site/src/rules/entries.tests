import json
import ./fixtures { sheet_of }
import ./sheet { adult_twice }

test "an entry with an id changes that row, and one without adds a row" {
  var sheet = sheet_of([(6, "Red", "3-5"), (7, "Red", "3-5")], [])
  first = child_entry(sheet.children[0], sheet.rooms)
  enter_child(edit sheet, Entry { ..first, age: " 9 ", room: "blue" })
  enter_child(edit sheet, Entry { ..first, id: none })
  expect sheet.children.map(it => (it.id, it.age, it.room)) == [(1, 9, 2), (2, 7, 1), (3, 6, 1)]
  expect first.days == ["3:00–5:00", "", "", "", ""]
}

test "an adult can't be entered twice, however the name is spelled" {
  var sheet = sheet_of([], [("Zoë Ray", "Red", "3-5")])
  again = Entry { name: each("Zoë Ray", " ZOË  ray "), room: "Blue" }
  enter_adult(edit sheet, again) catch mistake { expect mistake.message == adult_twice.message }

  expect sheet.staff.size == 1
}

test "a name that's pasted from a web page, and then typed on a phone, is still one adult" {
  var sheet = sheet_of([], [(each("Ann\u{a0}O’Neil", "Ann O'Neil"), "Red", "3-5")])
  expect enter_adult(edit sheet, Entry { name: "Ann O’Neil", room: "Blue" }) fails Mistake { .. }
}

type Choice = Int where 0 <= it <= 3
data Spelling { space: Choice, apostrophe: Choice, hyphen: Choice, unseen: Choice, accent: Choice }

fn Spelling.name(self) -> Text {
  space = [" ", "\u{a0}", "\n", " \u{202f}"][@space]
  apostrophe = ["'", "’", "‘", "ʼ"][@apostrophe]
  hyphen = ["-", "\u{2010}", "\u{2011}", "–"][@hyphen]
  unseen = ["", "\u{200b}", "\u{ad}", "\u{200e}"][@unseen]
  accent = ["ë", "Ë", "e\u{308}", "E\u{308}"][@accent]
  "Zo{accent}{space}O{apostrophe}Ne{unseen}il{hyphen}Ray {unseen}"
}

test "any two spellings that read alike are one adult, and other names are somebody else" (
  first: Spelling,
  second: Spelling,
  is_renaming: Bool,
) {
  var sheet = sheet_of([], [(first.name(), "Red", "3-5"), ("Bea", "Blue", "3-5")])
  again = Entry { id: if is_renaming { 2 } else { none }, name: second.name(), room: "Blue" }
  expect enter_adult(edit sheet, again) fails Mistake { .. }

  enter_adult(edit sheet, Entry { ..again, id: 1 })
  enter_adult(edit sheet, Entry { ..again, name: second.name().replace("Ray", "Roy") })
  expect sheet.staff.size == if is_renaming { 2 } else { 3 }
}

test "a child needs a name, an age, a room and hours that can be read" {
  var sheet = sheet_of([], [])
  good = Entry { name: "Bo", age: "6", room: "Red" }
  expect enter_child(edit sheet, Entry { ..good, name: " " }) fails Mistake { .. }
  expect enter_child(edit sheet, Entry { ..good, age: each("", "-1", "22", "4.5") }) fails Mistake {
    ..,
  }

  expect enter_child(edit sheet, Entry { ..good, room: "Gym" }) fails Mistake { .. }
  expect enter_child(edit sheet, Entry { ..good, days: ["", "", "", "", "5-3"] }) fails Mistake {
    ..,
  }

  expect sheet.children.is_empty()
}

test "somebody who is added after a removal takes nobody's place" {
  var sheet =
    sheet_of([(6, "Red", "3-5"), (7, "Red", "3-5")], [("Ann", "Red", ""), ("Bea", "Red", "")])
  sheet.remove_child(1)
  sheet.remove_adult(1)
  enter_child(edit sheet, Entry { name: "Bo", age: "6", room: "Red" })
  enter_adult(edit sheet, Entry { name: "Cy", room: "Red" })
  expect sheet.children.map(it => Text(it.name)) == ["Kid 2", "Bo"]
  expect sheet.staff.map(it => Text(it.name)) == ["Bea", "Cy"]
}

test "a child can be added to a file that has the largest id there is" {
  saved = json.encode(sheet_of([(6, "Red", "3-5")], []))
  var sheet = json.decode<Sheet>(saved.replace(`1,"name":"Kid`, `9223372036854775807,"name":"Kid`))
  enter_child(edit sheet, Entry { name: "Bo", age: "6", room: "Red" })
  expect sheet.children.size == 2 and sheet.children[0].id == Int.max_value()
}
