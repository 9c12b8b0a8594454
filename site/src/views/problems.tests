import test_tabs { css, open_tab }
import ../rules/fixtures {
  acorn_joins_maple, add_adult, kept_on_monday, retype_shift, sheet_of, three_rooms,
}
import ./driving { cell_of, open_with, show_day, statuses }

with test_tabs

const all_covered = "None. Every room has its adults at every minute."

test "each shortage is listed, even one of a minute, and leads to its place on the timeline" {
  set_time_limit(120s)
  tab = open_tab("/")
  expect tab.texts(css(".shortage .title")) == ["Acorn, 4:29–4:30", "Maple, 4:00–4:15"]
  expect tab.texts(css(".shortage .badge")) == ["1 min", "15 min"]
  expect not tab.is_visible(all_covered)
  tab.click("Acorn, 4:29–4:30")
  expect tab.texts(css(".clock")) == ["4:29"] and tab.texts(css(".need"))[0] == "Needs 2, has 1"

  show_day(tab, "Thursday")
  expect tab.texts(css(".shortage .detail"))
    == ["At 5:30 it needs 1 adult for 3 children, and has 0."]
  expect tab.count(css(".offer")) == 0
}

// This is the example in README.md.
test "sending spare adults covers the day" {
  set_time_limit(120s)
  tab = open_tab("/")
  expect tab.count(css(".offer")) == 2
  tab.click("Send Luis at 4:00")
  expect statuses(tab)[0] == "1 min short"
  tab.click("Send Luis at 4:29")
  expect statuses(tab)[0] == "Covered" and tab.is_visible(all_covered)
  expect tab.texts(cell_of("Luis", "Monday")) == ["3:00–6:00 Maple 4:00–4:15 Acorn 4:29–4:30"]
  tab.click("Undo")
  expect statuses(tab)[0] == "1 min short"
}

test "a stretch is described by its worst minute, and a crowded room is listed too" {
  set_time_limit(120s)
  children = [
    (9, "Green", "3-6|3-6"), (9, "Green", "3-6|3-6"), (9, "Green", "3-6|3-6"),
    (9, "Green", "4-5|4-5"), (4, "Green", "4:30-4:40"),
  ]
  tab = open_with(sheet_of(children, [("Ann", "Green", "|3-6")]))
  expect tab.texts(css(".shortage .detail"))
    == ["At 4:30 it needs 3 adults for 5 children, and has 0."]
  expect tab.texts(css(".overflow .title")) == ["Green, 4:00–5:00"]
  expect tab.texts(css(".overflow .detail")) == ["At 4:30 it has 5 children, and holds 3."]
  expect statuses(tab)[..3] == ["3 h short", "Over capacity", "No children"]
}

test "cover comes from the room that an adult is really in" {
  set_time_limit(120s)
  var sheet = kept_on_monday([acorn_joins_maple])
  retype_shift(edit sheet, "Cy", :monday, "3-6, break 5:10-5:20")
  retype_shift(edit sheet, "Cy", :tuesday, "3-6, break 5:10-5:20")
  tab = open_with(sheet)
  show_day(tab, "Tuesday")
  expect tab.texts(css(".shortage .title")) == ["Oak, 5:10–5:20"] and tab.count(css(".offer")) == 0

  show_day(tab, "Monday")
  expect statuses(tab)[0] == "10 min short"
  expect tab.texts(css(".offer")) == ["Maple can spare Ann. Send Ann at 5:10"]
  tab.click("Send Ann at 5:10")
  expect statuses(tab)[0] == "Covered"
}

test "a double click sends cover once, though the next offer slides under the pointer" {
  set_time_limit(120s)
  var sheet = three_rooms()
  add_adult(edit sheet, "Di", "Oak", "3-6")
  retype_shift(edit sheet, "Ann", :monday, "3-6, break 3:30-3:40, break 4-4:10")
  tab = open_with(sheet)
  expect statuses(tab)[0] == "20 min short"
  tab.double_click("Send Cy at 3:30")
  expect statuses(tab)[0] == "10 min short"
  tab.click("Undo")
  expect statuses(tab)[0] == "20 min short" and tab.is_disabled("Undo")
}
