import test_tabs { BrowserTab, css, wait }
import ../rules/entries { Entry, enter_child }
import ../rules/fixtures {
  acorn_joins_maple, add_unlabeled_break, first_merger, kept_on_monday, maple_joins_oak, pm,
  retype_shift, second_merger, three_rooms,
}
import ../rules/mergers { Merger }
import ./driving { choose_rooms, kept, open_with, row_of, save_time, show_day, statuses }

with test_tabs

const button = "Copy to other days"
const to_all = "Copied to Tuesday, Wednesday, Thursday and Friday."

// Returns the notices from the oldest on, without their buttons.
fn notices(tab: BrowserTab) -> List<Text> {
  tab.texts(css(".toast")).reversed().map(it => it.replace(" ×", ""))
}

// Lets any earlier notices go, and returns those that a click on the button brings.
fn copying(tab: BrowserTab) -> List<Text> {
  wait(30s)
  tab.click(button)
  notices(tab)
}

// Returns each day's plan as it's printed, with a bar between its mergers.
fn printed(tab: BrowserTab) -> List<Text> {
  tab.set_printing(true)
  plans =
    List.filled_by(5, i => tab.texts(css(".printed-plans dl > :nth-child({i + 1}) dd")).join("|"))
  tab.set_printing(false)
  plans
}

test "copies outlast a reload, are printed, and are counted" {
  set_time_limit(120s)
  tab = open_with(three_rooms())
  for step in ["Preview {first_merger}", "Preview {second_merger}", "Keep"] { tab.click(step) }
  expect copying(tab) == [to_all]
  tab.reload()
  for day in Weekday.all {
    show_day(tab, day.label)
    expect kept(tab) == [first_merger, second_merger]
  }

  expect statuses(tab) == List.filled(5, "Covered")
  expect printed(tab) == List.filled(5, "{first_merger}|{second_merger}")
  show_day(tab, "Thursday")
  tab.type("Minute to read", "{pm(5, 15)}")
  expect tab.texts(css(".present"))[2] == "6 children at 1:4 (youngest 4)"
  expect tab.texts(css(".need"))[2] == "Needs 2, has 3"

  expect tab.is_visible(button)
  tab.set_printing(true)
  expect not tab.is_visible(button)
}

test "one undo puts back every plan that a copy replaced" {
  set_time_limit(120s)
  var sheet = three_rooms()
  sheet.set_plan(:friday, [Merger { ..maple_joins_oak, from: pm(5, 30) }])
  sheet.set_plan(:wednesday, [acorn_joins_maple])
  tab = open_with(sheet)
  show_day(tab, "Wednesday")
  expect copying(tab) == ["Copied to Monday, Tuesday, Thursday and Friday."]
  expect tab.texts(css("[role=tab][aria-selected=true] .wide-only")) == ["Wednesday"]
  expect printed(tab) == List<Text>.filled(5, first_merger)
  tab.click("Undo")
  expect printed(tab) == ["None", "None", first_merger, "None", "Maple joins Oak at 5:30"]
  tab.click("Redo")
  expect printed(tab) == List<Text>.filled(5, first_merger)
}

test "a day that had the plan isn't named, and a click that changes nothing is no step" {
  set_time_limit(120s)
  var sheet = kept_on_monday([acorn_joins_maple])
  sheet.set_plan(:tuesday, [acorn_joins_maple])
  tab = open_with(sheet)
  expect copying(tab) == ["Copied to Wednesday, Thursday and Friday."]
  expect copying(tab) == ["The other days already have this plan."]
  tab.click("Undo")
  expect printed(tab) == [first_merger, first_merger, "None", "None", "None"]
    and tab.is_disabled("Undo")
}

test "mergers at one minute keep their order" {
  set_time_limit(120s)
  tab = open_with(three_rooms())
  for (guest, host) in [("Acorn", "Maple"), ("Maple", "Oak")] {
    choose_rooms(tab, guest, host)
    expect save_time(tab, "5:15") == ""
  }

  expect copying(tab) == [to_all]
  show_day(tab, "Tuesday")
  expect kept(tab) == ["Acorn joins Maple at 5:15", second_merger]
  tab.click(second_merger)
  expect tab.texts(css(".present"))[2] == "6 children at 1:4 (youngest 4)"
  expect tab.texts(css(".whereabouts")) == List.filled(3, "in Oak")
}

test "a preview isn't copied, and stays open" {
  set_time_limit(120s)
  tab = open_with(three_rooms())
  tab.click("Preview {first_merger}")
  expect tab.is_disabled(button)
  for step in ["Keep", "Preview {second_merger}"] { tab.click(step) }
  expect copying(tab) == [to_all]
  expect tab.texts(css(".preview p")) == ["Preview: {second_merger}. The sheet hasn't changed."]
  expect printed(tab) == List<Text>.filled(5, first_merger)
}

test "an early leave isn't copied, and a copy is retimed by itself" {
  set_time_limit(120s)
  tab = open_with(kept_on_monday([acorn_joins_maple]))
  tab.click("Send Ann home")
  expect copying(tab) == [to_all]
  expect row_of(tab, "Ann").starts_with("Ann|Acorn|3:00–5:00|3:00–6:00|")
  show_day(tab, "Tuesday")
  expect tab.texts(css(".leave strong")) == ["Ann could leave at 5:00.", "Bo could leave at 5:00."]
  tab.click("Change the time of {first_merger}")
  expect save_time(tab, "5:00") == ""
  expect printed(tab)
    == [first_merger, "Acorn joins Maple at 5:00", first_merger, first_merger, first_merger]
}

test "each day that can't take the copy is named with its reason, and keeps its plan" {
  set_time_limit(120s)
  var sheet = kept_on_monday([acorn_joins_maple])
  sheet.set_plan(:tuesday, [maple_joins_oak])
  enter_child(edit sheet, Entry {
    name: "Juno",
    age: "7",
    room: "Maple",
    days: ["", "3-4:31", "", "", ""],
  })

  retype_shift(edit sheet, "Bo", :thursday, "3-4:59")
  add_unlabeled_break(edit sheet, :friday)
  refusals = [
    "Not copied to Tuesday: Maple would be over capacity at 4:30.",
    "Not copied to Thursday: Maple would be short of adults at 4:59.",
    "Not copied to Friday: its shifts have to be mended first.",
  ].join(" ")
  tab = open_with(sheet)
  expect copying(tab) == ["Copied to Wednesday.", refusals]
  expect copying(tab) == [refusals]
  expect printed(tab) == [first_merger, second_merger, first_merger, "None", "None"]
  tab.click("Undo")
  expect tab.is_disabled("Undo")
}

test "a double click copies once, and two days are named with no comma" {
  set_time_limit(120s)
  var sheet = kept_on_monday([acorn_joins_maple])
  for day in [Weekday.tuesday, :thursday] { sheet.set_plan(day, [acorn_joins_maple]) }
  tab = open_with(sheet)
  tab.double_click(button)
  expect notices(tab) == ["Copied to Wednesday and Friday."]
}
