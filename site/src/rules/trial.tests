import ./clock { hours_text }
import ./entries { read_day }
import ./fixtures {
  acorn, acorn_joins_maple, kept_on_monday, maple_joins_oak, retype_shift, sheet_of,
}

fn in_red(sheet: Sheet, age: Age, hours: Str) -> Text {
  verdict = try_child(DayCounts(sheet, :monday), sheet.rooms[0].id, age, read_day(hours))
  if verdict.fits() { return "fits" }
  "full {hours_text(verdict.full)}; short {hours_text(verdict.short)}"
}

test "a younger child tightens the ratio for the whole room" {
  sheet = sheet_of([(9, "Red", "3-6"), (9, "Red", "3-4:30")], [("Ann", "Red", "3-6")])
  expect in_red(sheet, 5, "3-6") == "fits"
  expect in_red(sheet, 4, "3-6") == "full ; short 3:00–4:30"
  expect in_red(sheet, 4, "4:29-6") == "full ; short 4:29–4:30"
  expect in_red(sheet, 4, "4:30-6") == "fits"
}

test "the last place can be taken, and no more" {
  children = [(9, "Red", "3-6"), (9, "Red", "3-6"), (9, "Red", "3-6"), (9, "Red", "3-4")]
  expect in_red(sheet_of(children, [("Ann", "Red", "3-6")]), 9, "3-6") == "full 3:00–4:00; short "
}

test "a child can't stay after the last adult, and a shortage outside her hours isn't hers" {
  sheet = sheet_of([(9, "Red", "2-4")], [("Ann", "Red", "3-5")])
  expect in_red(sheet, 9, "3-5") == "fits"
  expect in_red(sheet, 9, "3-5:30") == "full ; short 5:00–5:30"
}

test "enrolling adds a row, whatever id she comes with, for just the days that have a place" {
  var sheet =
    sheet_of([(9, "Red", "3-6|3-6"), (9, "Red", "|4:59-6")], [("Ann", "Red", "3-6|3-6|3-5|3-4:59")])
  before = copy sheet.children
  enroll(edit sheet, Child {
    id: 1,
    name: "Juno",
    age: 4,
    room: 1,
    week: List.filled(5, read_day("3-5")),
  })

  expect sheet.children[..2] == before
  expect sheet.children[2].week.map(it => hours_text(it)) == ["3:00–5:00", "", "3:00–5:00", "", ""]
}

test "a waiting child is judged in each room that she'd move to" {
  var sheet = kept_on_monday([acorn_joins_maple, maple_joins_oak])
  for name in ["Ann", "Bo"] { retype_shift(edit sheet, name, :monday, "3-5:20") }
  verdict = try_child(DayCounts(sheet, :monday), acorn, 4, read_day("4-6"))
  expect hours_text(verdict.full) == "4:30–5:00"
  expect hours_text(verdict.short) == "4:00–4:30, 5:20–6:00"
}

test "she isn't enrolled for a day on which her room's host is full" {
  var sheet = kept_on_monday([acorn_joins_maple])
  enroll(edit sheet, Child {
    id: 1,
    name: "Juno",
    age: 4,
    room: acorn,
    week: List.filled(5, read_day("4:30-6")),
  })

  expect sheet.children[18].week.map(it => Int(it.size)) == [0, 1, 1, 1, 1]
}
