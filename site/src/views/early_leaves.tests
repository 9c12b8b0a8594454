import test_tabs { BrowserTab, css }
import ../rules/fixtures {
  acorn_joins_maple, add_adult, add_unlabeled_break, kept_on_monday, retype_shift, sheet_of,
  three_rooms,
}
import ./driving { kept, open_with, row_of, save_in_other_tab, show_day, statuses, type_in }

with test_tabs

fn offers(tab: BrowserTab) -> List<Text> { tab.texts(css(".leave .saving")) }

fn hint(tab: BrowserTab) -> Text { tab.texts(css(".early-leaves .hint")).join("") }

test "the offers follow the plan, and wait while a merger is only previewed" {
  set_time_limit(120s)
  tab = open_with(three_rooms())
  expect offers(tab) == ["Ann could leave at 5:30. Saves 30 min."]
  tab.click("Preview Acorn joins Maple at 4:30")
  expect offers(tab) == [] and hint(tab) == "Keep or end the preview to see who can."
  for button in ["Preview Maple joins Oak at 5:15", "Keep"] { tab.click(button) }
  expect offers(tab) == [
    "Ann could leave at 5:00. Saves 1 h.",
    "Bo could leave at 5:00. Saves 1 h.",
    "Cy could leave at 5:15. Saves 45 min.",
  ]
}

test "sending somebody home is one step, and the merger that allowed it can still be removed" {
  set_time_limit(120s)
  tab = open_with(kept_on_monday([acorn_joins_maple]))
  expect offers(tab)
    == ["Ann could leave at 5:00. Saves 1 h.", "Bo could leave at 5:00. Saves 1 h."]
  tab.click("Send Ann home")
  expect row_of(tab, "Ann").starts_with("Ann|Acorn|3:00–5:00|3:00–6:00|")
  expect offers(tab) == [] and statuses(tab)[0] == "Covered"

  tab.click("Remove Acorn joins Maple at 4:30")
  expect statuses(tab)[0] == "30 min short"
  expect tab.texts(css(".shortage .title")) == ["Acorn, 5:00–5:30"]
  for _ in 0..2 { tab.click("Undo") }
  expect kept(tab) == ["Acorn joins Maple at 4:30"] and tab.is_disabled("Undo")
  expect row_of(tab, "Ann").starts_with("Ann|Acorn|3:00–6:00|")
}

test "one who is never needed loses the whole day, and a double click sends only one" {
  set_time_limit(120s)
  staff = [("Ann", "Red", "3-6"), ("Bo", "Red", "3-6|3-6"), ("Cy", "Red", "3-6")]
  tab = open_with(sheet_of([(9, "Red", "3-6")], staff))
  tab.double_click("Send Ann home")
  expect offers(tab) == ["Bo isn't needed. Saves 3 h.", "Cy isn't needed. Saves 3 h."]
  expect row_of(tab, "Ann") == "Ann|Red||||||"
  show_day(tab, "Tuesday")
  expect offers(tab) == [] and hint(tab).starts_with("No children come on Tuesday")
}

test "a break goes with the rest of the day, and a day in doubt has no offers" {
  set_time_limit(120s)
  var sheet = kept_on_monday([acorn_joins_maple])
  retype_shift(edit sheet, "Ann", :monday, "3-6, break 5:40-5:50")
  tab = open_with(sheet)
  expect offers(tab) == ["Ann could leave at 5:00. Saves 50 min."]
  tab.click("Send Ann home")
  expect row_of(tab, "Ann").starts_with("Ann|Acorn|3:00–5:00|")

  add_unlabeled_break(edit sheet, :monday)
  save_in_other_tab(tab, sheet)
  expect offers(tab) == [] and hint(tab).starts_with("Nobody is offered until Monday's")
}

test "nobody is offered for less than 15 minutes, even somebody who is never needed" {
  set_time_limit(120s)
  nobody = "Nobody can be spared for their last 15 minutes on duty."
  var sheet = three_rooms()
  retype_shift(edit sheet, "Ann", :monday, "3-5:30")
  tab = open_with(sheet)
  expect offers(tab) == [] and hint(tab) == nobody
  add_adult(edit sheet, "Di", "Oak", "5:46-6")
  save_in_other_tab(tab, sheet)
  expect offers(tab) == [] and hint(tab) == nobody
  type_in(tab, "Di", "Monday", "5:45-6\n")
  expect offers(tab) == ["Cy could leave at 5:45. Saves 15 min.", "Di isn't needed. Saves 15 min."]
}
