import test_tabs { BrowserTab, css, role }
import ../rules/fixtures {
  acorn_joins_maple, first_merger, kept_on_monday, maple_joins_oak, pm, retype_shift, second_merger,
  three_rooms,
}
import ./driving { kept, open_with, paste_rows, show_day, statuses }

with test_tabs

fn marks(tab: BrowserTab) -> List<Text> { tab.texts(css(".kept .mark")) }

test "a kept merger outlasts a reload, and the day follows it" {
  set_time_limit(120s)
  tab = open_with(three_rooms())
  for button in ["Preview {first_merger}", "Keep"] { tab.click(button) }
  expect not tab.is_visible("End preview")
  tab.reload()
  expect kept(tab) == [first_merger] and statuses(tab)[0] == "Covered"

  tab.type("Minute to read", "{pm(4, 29)}")
  expect tab.texts(css(".present"))[0] == "4 children at 1:4 (youngest 4)"
  tab.click(first_merger)
  expect tab.texts(css(".present"))[..2]
    == ["Closed. Joined Maple at 4:30", "7 children at 1:4 (youngest 4)"]
  expect tab.texts(css(".need"))[1] == "Needs 2, has 2"
  expect tab.texts(css(".whereabouts")) == ["in Maple", "in Maple", "in Oak"]
  expect tab.texts(css(".merger .title")) == [second_merger]
  show_day(tab, "Tuesday")
  expect kept(tab) == []
}

test "a printout has all five plans, whichever day is shown" {
  set_time_limit(120s)
  tab = open_with(kept_on_monday([acorn_joins_maple, maple_joins_oak]))
  show_day(tab, "Tuesday")
  expect not tab.is_visible("Closing plans")
  tab.set_printing(true)
  expect tab.is_visible("Closing plans")
  expect tab.texts(css(".printed-plans :is(dt, dd)")).join("|")
    == "Monday|{first_merger}|{second_merger}|Tuesday|None|Wednesday|None|Thursday|None|Friday|None"
}

test "keeping a whole preview is one step, and so is each removal" {
  set_time_limit(120s)
  tab = open_with(three_rooms())
  show_day(tab, "Friday")
  for button in ["Preview {first_merger}", "Preview {second_merger}", "Keep"] { tab.click(button) }
  tab.double_click("Remove {first_merger}")
  expect kept(tab) == [second_merger]
  tab.click("Undo")
  expect kept(tab) == [first_merger, second_merger]
  tab.click("Undo")
  expect kept(tab) == [] and tab.is_disabled("Undo") and not tab.is_visible("End preview")
}

test "an edit that overfills the host is accepted, and marks the merger until it's mended" {
  set_time_limit(120s)
  tab = open_with(kept_on_monday([acorn_joins_maple]))
  paste_rows(tab, :children, "Juno\t7\tMaple\t3-4:31")
  expect statuses(tab)[0] == "Over capacity" and kept(tab) == [first_merger]
  expect tab.texts(css(".overflow .title")) == ["Maple, 4:30–4:31"]
  expect marks(tab) == ["Check this merger Maple is over capacity at 4:30."]

  tab.type("Find a child", "Juno")
  tab.click("Edit or remove Juno")
  tab.type(role(:field, "Monday"), "3-4:30")
  tab.click("Save")
  expect marks(tab) == [] and kept(tab) == [first_merger]
}

test "a shortage marks the merger too, even while a preview covers it" {
  set_time_limit(120s)
  var sheet = kept_on_monday([acorn_joins_maple])
  for name in ["Ann", "Bo"] { retype_shift(edit sheet, name, :monday, "3-5:45") }
  tab = open_with(sheet)
  tab.click("Preview {second_merger}")
  expect marks(tab) == ["Check this merger Maple is short of adults at 5:45."]
  tab.click("Keep")
  expect marks(tab) == [] and statuses(tab)[0] == "Covered"
}

test "a plan follows a room's new name, and is cleared with the sheet" {
  set_time_limit(120s)
  tab = open_with(kept_on_monday([acorn_joins_maple]))
  tab.click("Rooms and ratios")
  tab.type("Name of room 2", "Library")
  tab.click("Save")
  expect kept(tab) == ["Acorn joins Library at 4:30"]
  for button in ["Sheet", "Start an empty sheet…", "Empty the sheet", "Remove room 1", "Save"] {
    tab.click(button)
  }

  expect tab.count(css("dialog")) == 0 and tab.is_visible("Your week will show here")
}

test "a plan that has outlasted its people holds its rooms, and can still be removed" {
  set_time_limit(120s)
  var sheet = kept_on_monday([acorn_joins_maple])
  sheet.remove_everyone()
  tab = open_with(sheet)
  for button in ["Rooms and ratios", "Remove room 2", "Save"] { tab.click(button) }
  expect tab.is_visible("A room can't be removed while a closing plan names it.")
  for button in ["Cancel", "Remove {first_merger}"] { tab.click(button) }
  expect tab.is_visible("Your week will show here")
}
