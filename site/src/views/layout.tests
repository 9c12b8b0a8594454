// How the page and its grids fit the window.
import test_tabs { css, open_tab }
import ../rules/fixtures { five_rooms }
import ./driving { cell_of, open_with }

with test_tabs

test "the page fits a phone, and a sheet of paper" {
  set_time_limit(120s)
  tab = open_tab("/")
  tab.resize(360, 740)
  expect not tab.overflows_horizontally(css("html"))
  tab.resize(720, 1000)
  tab.set_printing(true)
  expect not tab.overflows_horizontally(css("html"))
  expect tab.has_text(css(".ratios"), "1:6 under 5, 1:8 from 5, 1:12 from 8.")
}

test "with five rooms, no list leaves a hole under the timeline, and the plan is at the top" {
  set_time_limit(120s)
  (shift, list, count) = each(
    ("3-6", ".merger", 10),
    ("3-6, break 3:30-3:40, break 4:30-4:40, break 5:50-6", ".shortage", 15),
  )
  tab = open_with(five_rooms(shift))
  tab.resize(1400, 900)
  expect tab.count(css(list)) == count
  [timeline, last, below] = [".timeline", ".suggestions > :last-child", ".children"].map(
    it => tab.bounding_box(css(it))
  ) else panic("three were measured")
  expect tab.bounding_box(css(".suggestions")).y - (timeline.y + timeline.height) < 40.0
  expect below.y - (last.y + last.height) < 40.0
  expect tab.bounding_box(css(".closing-plan")).y <= timeline.y
}

test "a preview can be kept without scrolling, however tall the timeline is" {
  set_time_limit(120s)
  tab = open_with(five_rooms("3-6"))
  tab.resize(1400, 700)
  tab.click("Preview Kindergarten joins Acorn at 3:00")
  for target in [css(".suggestions h2"), css(".clock")] {
    tab.hover(target)
    expect 0.0 < tab.bounding_box("Keep").y < 680.0
  }
}

test "a click on a grid that's partly off the screen picks the row that was clicked" {
  set_time_limit(120s)
  tab = open_tab("/")
  tab.resize(1280, 800)
  tab.click(cell_of("Ivy Chen", "Monday"))
  tab.press("enter")
  expect tab.value("Ivy Chen, Monday") == "2:30–4:30"
}

test "a long room name isn't cut off, on a desktop, a phone or paper" {
  set_time_limit(120s)
  tab = open_with(five_rooms("3-6"))
  for (width, is_printing) in [(1400, false), (360, false), (720, true)] {
    tab.resize(width, 900)
    tab.set_printing(is_printing)
    expect not tab.overflows_horizontally(css("html"))
    cells = tab.bounding_boxes(css(".roster td:has(.room-0)"))
    expect cells.size == 4
    for i, name in tab.bounding_boxes(css(".roster td .room-0")) {
      (left, right) = (name.x - cells[i].x, cells[i].x + cells[i].width - name.x - name.width)

      // A name that reaches into the cell's padding ends in "…".
      expect right > left - 1.0
    }
  }
}
