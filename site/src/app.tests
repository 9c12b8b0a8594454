import test_tabs { css, open_tab }
import ./rules/fixtures { five_rooms }
import ./views/driving { open_with, paste_rows }

with test_tabs

test "a first visit shows how each day of the sample week stands" {
  set_time_limit(120s)
  tab = open_tab("/")
  expect tab.texts(css(".day-status"))
    == ["16 min short", "Covered", "Covered", "30 min short", "Covered"]
}

test "the page fits a phone, and a sheet of paper" {
  set_time_limit(120s)
  tab = open_tab("/")
  tab.resize(360, 740)
  expect not tab.overflows_horizontally(css("html"))
  tab.resize(720, 1000)
  tab.set_printing(true)
  expect not tab.overflows_horizontally(css("html"))
  expect tab.has_text(css(".ratios"), "1:6 under 5, 1:8 from 5, 1:12 from 8.")
}

test "with five rooms, no list leaves a hole under the timeline, and the plan is at the top" {
  set_time_limit(120s)
  (shift, list, count) = each(
    ("3-6", ".merger", 10),
    ("3-6, break 3:30-3:40, break 4:30-4:40, break 5:50-6", ".shortage", 15),
  )
  tab = open_with(five_rooms(shift))
  tab.resize(1400, 900)
  expect tab.count(css(list)) == count
  [timeline, last, below] = [".timeline", ".suggestions > :last-child", ".children"].map(
    it => tab.bounding_box(css(it))
  ) else panic("three were measured")
  expect tab.bounding_box(css(".suggestions")).y - (timeline.y + timeline.height) < 40.0
  expect below.y - (last.y + last.height) < 40.0
  expect tab.bounding_box(css(".closing-plan")).y <= timeline.y
}

test "a preview can be kept without scrolling, however tall the timeline is" {
  set_time_limit(120s)
  tab = open_with(five_rooms("3-6"))
  tab.resize(1400, 700)
  tab.click("Preview Kindergarten joins Acorn at 3:00")
  for target in [css(".suggestions h2"), css(".clock")] {
    tab.hover(target)
    expect 0.0 < tab.bounding_box("Keep").y < 680.0
  }
}

test "a large program is counted in full" {
  set_time_limit(120s)
  tab = open_tab("/")
  rows = List.filled_by(
    300,
    i => "Kid {i}\t9\t{["Acorn", "Maple", "Oak"][i % 3]}{"\t3-5:{(i % 60).zero_pad(2)}".repeat(5)}",
  )
  paste_rows(tab, :children, rows.join("\n"))
  expect tab.texts(css(".need")) == ["Needs 18, has 2", "Needs 14, has 1", "Needs 10, has 2"]
}

test "clicking and typing at random breaks nothing" {
  set_time_limit(5m)
  open_tab("/").run_random_steps(80)
}
