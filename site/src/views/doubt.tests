// What each part of the page says of a day whose shifts are under a warning.
import json
import test_tabs { BrowserTab, css, role }
import ../rules/fixtures { add_unlabeled_break, oak_and_maple }
import ../rules/sheet { Sheet }
import ./driving { open_with, row_of, show_day, statuses }

with test_tabs

const all_week = "3-6|3-6|3-6|3-6|3-6"
const all_covered = "None. Every room has its adults at every minute."
const no_cover = "No cover is offered until Monday's shifts are mended. See the warning above."
const no_merger = "No merger is suggested until Monday's shifts are mended. See the warning above."

fn mend_monday(tab: BrowserTab) {
  tab.click("Edit or remove Ann")
  tab.type(role(:field, "Monday"), "3-6")
  tab.click("Save")
}

test "a day under a warning isn't called covered until it's mended" {
  set_time_limit(120s)
  var sheet = oak_and_maple([("Kim", "Oak", all_week)], [("Ann", "Oak", all_week)])
  add_unlabeled_break(edit sheet, :monday)
  tab = open_with(sheet)
  expect statuses(tab) == ["Check shifts", "Covered", "Covered", "Covered", "Covered"]
  expect tab.count(css(".alert")) == 1 and not tab.is_visible(all_covered)
  show_day(tab, "Tuesday")
  expect tab.is_visible(all_covered)
  show_day(tab, "Monday")
  mend_monday(tab)
  expect statuses(tab)[0] == "Covered"
  expect tab.count(css(".alert")) == 0 and tab.is_visible(all_covered)
}

test "a waiting child gets no place on it, and no other room" {
  set_time_limit(120s)
  var sheet = oak_and_maple([("Kim", "Oak", all_week)], [("Ann", "Oak", all_week)])
  add_unlabeled_break(edit sheet, :monday)
  tab = open_with(sheet)
  tab.type("Every day", "3-6")
  expect tab.texts(css(".answer"))
    == ["Check shifts", "Has a place", "Has a place", "Has a place", "Has a place"]
  tab.type("Waiting child's name", "Juno")
  tab.click("Enroll for Tue, Wed, Thu, Fri")
  expect row_of(tab, "Juno") == "Juno|4|Oak||3:00–6:00|3:00–6:00|3:00–6:00|3:00–6:00|"

  tab.type("Waiting child's room", "Maple")
  expect tab.texts(css(".answer"))[0] == "Check shifts"
  expect tab.texts(css(".answer"))[1].ends_with("Would fit in Oak")
  tab.type("Trial hours on Monday", "")
  expect tab.texts(css(".answer"))[0] == "Not this day."
}

test "its shortages show, but cover and mergers wait until it's mended" {
  set_time_limit(120s)
  var sheet = oak_and_maple(
    [("Kim", "Oak", "3-6"), ("Lee", "Maple", "3-6")],
    [("Ann", "Oak", "3-6"), ("Bo", "Oak", "3-6")],
  )
  add_unlabeled_break(edit sheet, :monday)
  tab = open_with(sheet)
  expect statuses(tab)[0] == "3 h short"
  expect tab.texts(css(".shortage .title")) == ["Maple, 3:00–6:00"]
  expect tab.count(css(".offer")) == 0 and tab.count(css(".merger")) == 0
  expect tab.is_visible(no_cover) and tab.is_visible(no_merger)
  mend_monday(tab)
  expect tab.count(css(".offer")) == 1 and tab.count(css(".merger")) == 1
  expect not tab.is_visible(no_cover) and not tab.is_visible(no_merger)
}

test "an adult's two rows put in doubt just the days that both work" {
  set_time_limit(120s)
  sheet =
    oak_and_maple([("Kim", "Oak", all_week)], [("O'Neil", "Oak", all_week), ("Bo", "Maple", "3-6")])
  tab = open_with(json.decode<Sheet>(json.encode(sheet).replace("Bo", "O’Neil")))
  expect statuses(tab) == ["Check shifts", "Covered", "Covered", "Covered", "Covered"]
}
