import ./clock { time_text }
import ./entries { read_workday }
import ./fixtures {
  acorn, acorn_joins_maple, add_unlabeled_break, kept_on_monday, maple, maple_joins_oak,
  retype_shift, sheet_of, three_rooms,
}
import ./preview { preview_merger }
import ./shift_text { write_shift }

fn on_monday(sheet: Sheet) -> List<Leave> { early_leaves(DayCounts(sheet, :monday), sheet.staff) }

fn offers(sheet: Sheet) -> List<Text> {
  on_monday(sheet).map(it => "{it.name} {time_text(it.at)} {it.minutes_saved}")
}

fn with_shift(name: Str, shift: Str) -> Sheet {
  var sheet = kept_on_monday([acorn_joins_maple])
  retype_shift(edit sheet, name, :monday, shift)
  sheet
}

test "the most saved comes first, and ties are in staff order" {
  expect offers(three_rooms()) == ["Ann 5:30 30"]
  expect offers(kept_on_monday([acorn_joins_maple, maple_joins_oak]))
    == ["Ann 5:00 60", "Bo 5:00 60", "Cy 5:15 45"]
  expect offers(with_shift("Bo", "3-6:01")) == ["Bo 5:00 61", "Ann 5:00 60"]
}

test "everybody on duty is needed while any room is short" {
  expect offers(with_shift("Cy", "3-6, break 5:10-5:20")) == ["Ann 5:20 40", "Bo 5:20 40"]
}

test "an offer saves at least 15 minutes, which leaves out breaks" {
  expect offers(with_shift("Ann", "3-5:14")) == []
  expect offers(with_shift("Ann", "3-5:15")) == ["Ann 5:00 15"]
  expect offers(with_shift("Ann", "3-6, break 5:40-5:50")) == ["Ann 5:00 50"]
}

test "nobody is offered in a preview, on a day in doubt or on one with no children" {
  var previewed = DayCounts(three_rooms(), :monday)
  preview_merger(edit previewed, acorn, maple)
  expect early_leaves(previewed, three_rooms().staff) == []

  var in_doubt = three_rooms()
  add_unlabeled_break(edit in_doubt, :monday)
  expect offers(in_doubt) == [] and offers(sheet_of([], [("Ann", "Red", "3-6")])) == []
}

test "of two alternatives, only one can be taken" {
  var sheet = kept_on_monday([acorn_joins_maple])
  both = on_monday(sheet)
  send_home(edit sheet, :monday, both[0])
  expect sheet == with_shift("Ann", "3-5")
  expect send_home(edit sheet, :monday, both[1]) fails Mistake { .. }
}

test "all that follows is taken out, and what's left can be typed" {
  (shift, stay, left) = each(
    ("3-6, break 5:40-5:50", "3-5", "3:00–5:00"),
    ("3-4, break 4-4:15, 4:15-6", "3-4", "3:00–4:00"),
    (
      "3-6, Blue 4-4:15, Green 5-6, break 3-3:10",
      "4:15-4:30",
      "3:00–4:30, Blue 4:00–4:15, break 3:00–3:10",
    ),
    ("Red 2-5, 5-6", "2-3", "Red 2:00–3:00"),
    ("3-6, Blue 2-4", "4-4:30", "4:00–4:30, Blue 2:00–4:00"),
    ("3-6, Red 2-4", "2-3:30", "Red 2:00–3:30"),
    ("3-6, break 4-4:15", "2-3", ""),
  )
  var sheet = sheet_of([(9, "Red", stay)], [("Ann", "Red", shift)])
  send_home(edit sheet, :monday, on_monday(sheet)[0])
  expect write_shift(sheet.staff[0].week[0], sheet.rooms) == left
  expect read_workday(left, sheet.rooms) == sheet.staff[0].week[0]
}
