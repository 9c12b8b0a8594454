import ./entries { Entry, enter_child }
import ./fixtures {
  acorn, acorn_joins_maple, add_unlabeled_break, kept_on_monday, maple_joins_oak, oak, pm,
  retype_shift,
}
import ./mergers { Merger }

const acorn_only: List<Merger> = [acorn_joins_maple]
const both: List<Merger> = [acorn_joins_maple, maple_joins_oak]

fn trouble_in(outcome: Copying) -> (Text, Int, Text)? {
  :does_not_fit(trouble) = outcome else return none
  (trouble.room.name, trouble.minute, trouble.fault.name)
}

test "a copy replaces the other days' plans, and a second one changes nothing" {
  var sheet = kept_on_monday([maple_joins_oak])
  for day in [Weekday.wednesday, :friday] { sheet.set_plan(day, both) }
  expect copy_plan(edit sheet, :wednesday) == [:copied, :copied, :had_it, :copied, :had_it]
  expect sheet.plans == List.filled(5, both)
  expect copy_plan(edit sheet, :wednesday) == List.filled(5, Copying.had_it)
}

test "mergers at one minute are copied in their order, even to a day that has them in another" {
  var sheet = kept_on_monday([])
  tied = [maple_joins_oak, Merger { guest: acorn, host: oak, from: pm(5, 15) }]
  sheet.set_plan(:monday, tied)
  sheet.set_plan(:tuesday, tied.reversed())
  expect copy_plan(edit sheet, :monday)[1] == :copied
  expect sheet.plans.all(mergers => mergers == tied)
}

test "a day that the copy would overfill or leave short, even for a minute, keeps its own plan" {
  var sheet = kept_on_monday(both)
  enter_child(edit sheet, Entry {
    name: "Juno",
    age: "7",
    room: "Maple",
    days: ["", "3-4:31", "", "", ""],
  })

  sheet.set_plan(:tuesday, [maple_joins_oak])
  for name in ["Ann", "Bo"] { retype_shift(edit sheet, name, :thursday, "3-5:29") }
  outcomes = copy_plan(edit sheet, :monday)
  expect trouble_in(outcomes[1]) == ("Maple", pm(4, 30), "crowded")
  expect trouble_in(outcomes[3]) == ("Oak", pm(5, 29), "short")
  expect sheet.plans == [both, [maple_joins_oak], both, [], both]
}

test "the copy is judged as a whole, and not a merger at a time" {
  var sheet = kept_on_monday(acorn_only)
  for name in ["Ann", "Bo"] { retype_shift(edit sheet, name, :tuesday, "3-5:45") }
  expect trouble_in(copy_plan(edit sheet, :monday)[1]) == ("Maple", pm(5, 45), "short")
  sheet.set_plan(:monday, both)
  expect copy_plan(edit sheet, :monday)[1] == :copied
}

test "a shortage that the mergers have no part in doesn't stop a copy" {
  var sheet = kept_on_monday(acorn_only)
  retype_shift(edit sheet, "Cy", :tuesday, "")
  retype_shift(edit sheet, "Bo", :wednesday, "4:30-6")
  _ = copy_plan(edit sheet, :monday)
  expect sheet.plans == List.filled(5, acorn_only)
}

test "a day in doubt gets no copy, though its own plan can be copied" {
  var sheet = kept_on_monday(acorn_only)
  for day in [Weekday.monday, :friday] { add_unlabeled_break(edit sheet, day) }

  expect copy_plan(edit sheet, :monday) == [:had_it, :copied, :copied, :copied, :in_doubt]
  expect sheet.plans == [acorn_only, acorn_only, acorn_only, acorn_only, []]
}

test "a day with no children gets the copy" {
  var sheet = kept_on_monday(both)
  sheet.remove_everyone()
  _ = copy_plan(edit sheet, :monday)
  expect sheet.plans == List.filled(5, both)
}
