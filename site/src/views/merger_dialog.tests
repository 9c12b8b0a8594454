import test_tabs { css }
import ../rules/fixtures {
  acorn_joins_maple, add_unlabeled_break, first_merger, kept_on_monday, pm, three_rooms,
}
import ./driving { choose_rooms, kept, open_with, save_in_other_tab, save_time, statuses }

with test_tabs

test "a new time is refused with its reason, or saved as one step" {
  set_time_limit(120s)
  tab = open_with(kept_on_monday([acorn_joins_maple]))
  tab.click("Change the time of {first_merger}")
  expect tab.value("Time") == "4:30" and tab.is_focused("Time")
  expect save_time(tab, "4:29") == "Maple would be over capacity at 4:29."
  expect save_time(tab, "5:30") == "Acorn has no children at 5:30."
  expect save_time(tab, "6:15") == "“6:15” could be morning or evening. Add am or pm."
  expect save_time(tab, "5:20") == "" and kept(tab) == ["Acorn joins Maple at 5:20"]
  tab.click("Undo")
  expect kept(tab) == [first_merger] and tab.is_disabled("Undo")
}

test "a merger is added by choosing two rooms and typing a time" {
  set_time_limit(120s)
  tab = open_with(kept_on_monday([acorn_joins_maple]))
  choose_rooms(tab, "Acorn", "Oak")
  expect save_time(tab, "5:15") == "Acorn already closes at 4:30."
  tab.type("Room that closes", "Maple")
  expect save_time(tab, "5:14") == "Oak would be over capacity at 5:14."
  expect save_time(tab, "5:15") == "" and kept(tab) == [first_merger, "Maple joins Oak at 5:15"]
  tab.click("Maple joins Oak at 5:15")
  expect tab.texts(css(".present"))[2] == "6 children at 1:4 (youngest 4)"
  expect tab.texts(css(".need"))[2] == "Needs 2, has 3"
}

test "a merger that another tab has removed isn't brought back by a new time" {
  set_time_limit(120s)
  tab = open_with(kept_on_monday([acorn_joins_maple]))
  tab.click("Change the time of {first_merger}")
  save_in_other_tab(tab, three_rooms())
  expect save_time(tab, "5:20") == "That merger is no longer in the plan." and kept(tab) == []
}

test "a day in doubt counts its merger, which can be removed but not retimed" {
  set_time_limit(120s)
  var sheet = kept_on_monday([acorn_joins_maple])
  add_unlabeled_break(edit sheet, :monday)
  tab = open_with(sheet)
  tab.click(first_merger)
  expect statuses(tab)[0] == "Check shifts" and tab.texts(css(".need"))[1] == "Needs 2, has 2"
  expect tab.is_disabled("Add a merger") and tab.is_disabled("Change the time of {first_merger}")
  tab.click("Remove {first_merger}")
  expect kept(tab) == []
}
