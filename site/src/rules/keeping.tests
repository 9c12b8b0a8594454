import ./fixtures {
  acorn, acorn_joins_maple, add_unlabeled_break, kept_on_monday, maple, maple_joins_oak, oak, pm,
  retype_shift, three_rooms,
}
import ./rooms { Id }

fn monday_of(sheet: Sheet) -> Text { sheet.plans[0].map(it => it.title(sheet.rooms)).join(", ") }

// These two return Monday's plan as it then is, or the reason for a refusal.
fn adding(edit sheet: Sheet, guest: Id, host: Id, time: Str) -> Text {
  keep(edit sheet, :monday, Merger { guest, host, from: read_merger_time(time) }) catch mistake {
    return mistake.message
  }

  monday_of(sheet)
}

fn retiming(edit sheet: Sheet, guest: Id, time: Str) -> Text {
  merger = copy sheet.plans[0].filter(it => it.guest == guest)[0]
  retime(edit sheet, :monday, merger, read_merger_time(time)) catch mistake {
    return mistake.message
  }

  monday_of(sheet)
}

test "a merger is retimed only to a minute that works" {
  var sheet = kept_on_monday([acorn_joins_maple])
  expect retiming(edit sheet, acorn, "4:29") == "Maple would be over capacity at 4:29."
  expect retiming(edit sheet, acorn, "5:30") == "Acorn has no children at 5:30."
  expect retiming(edit sheet, acorn, "6:15") == "“6:15” could be morning or evening. Add am or pm."
  expect retiming(edit sheet, acorn, "") == "Type a time like 4:30."
  expect sheet == kept_on_monday([acorn_joins_maple])
  expect retiming(edit sheet, acorn, "5:20") == "Acorn joins Maple at 5:20"
}

test "no room closes twice, or is joined after it has closed" {
  var sheet = kept_on_monday([acorn_joins_maple])
  expect adding(edit sheet, acorn, oak, "5:15") == "Acorn already closes at 4:30."
  expect adding(edit sheet, oak, acorn, "5:15")
    == "Oak would join a closed room at 5:15, since Acorn closes at 4:30."
  _ = retiming(edit sheet, acorn, "5:20")
  expect adding(edit sheet, maple, oak, "5:15")
    == "Acorn would join a closed room at 5:20, since Maple closes at 5:15."
}

test "a second merger counts the people of the first" {
  var sheet = kept_on_monday([acorn_joins_maple])
  expect adding(edit sheet, maple, oak, "5:14") == "Oak would be over capacity at 5:14."
  expect adding(edit sheet, maple, oak, "5:15")
    == "Acorn joins Maple at 4:30, Maple joins Oak at 5:15"
}

test "an earlier merger goes first, and is judged in the room that its host moves to" {
  var sheet = kept_on_monday([maple_joins_oak])
  for name in ["Ann", "Bo"] { retype_shift(edit sheet, name, :monday, "3-5:29") }
  expect adding(edit sheet, acorn, maple, "4:30") == "Oak would be short of adults at 5:29."
  retype_shift(edit sheet, "Ann", :monday, "3-5:30")
  expect adding(edit sheet, acorn, maple, "4:30")
    == "Acorn joins Maple at 4:30, Maple joins Oak at 5:15"
}

test "mergers at one minute happen in the order that they were kept" {
  var sheet = three_rooms()
  _ = adding(edit sheet, acorn, maple, "5:15")
  expect adding(edit sheet, maple, oak, "5:15")
    == "Acorn joins Maple at 5:15, Maple joins Oak at 5:15"
  expect tally_at(sheet, oak, :monday, pm(5, 15)).children == 6

  sheet = kept_on_monday([maple_joins_oak])
  expect adding(edit sheet, acorn, maple, "5:15")
    == "Acorn would join a closed room at 5:15, since Maple closes at 5:15."
}

test "a merger needs two rooms that are on the sheet, and have children" {
  var sheet = three_rooms()
  expect adding(edit sheet, oak, oak, "5:15") == "Choose two different rooms."
  expect adding(edit sheet, 99, oak, "5:15") == "That room is no longer on the sheet."
  expect adding(edit sheet, oak, acorn, "5:30") == "Acorn has no children at 5:30."
  expect retime(edit sheet, :monday, maple_joins_oak, pm(5, 20)) fails Mistake { .. }
  expect sheet == three_rooms()
}

test "on a day in doubt, a merger can only be removed" {
  var sheet = kept_on_monday([acorn_joins_maple])
  add_unlabeled_break(edit sheet, :monday)
  expect adding(edit sheet, maple, oak, "5:15") == "Monday's shifts have to be mended first."
  expect retiming(edit sheet, acorn, "5:20") == "Monday's shifts have to be mended first."
  expect tally_at(sheet, maple, :monday, pm(4, 30)).children == 7
  remove_merger(edit sheet, :monday, acorn_joins_maple)
  expect monday_of(sheet) == ""
}
