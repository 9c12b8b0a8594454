import test_tabs { BrowserTab, css, open_tab }
import ../rules/fixtures { acorn_joins_maple, kept_on_monday, maple_joins_oak, pm, sheet_of }
import ./driving { open_with, show_day }

with test_tabs

// Measures the bars on the screen, and gives their times on the sample's axis of 2:00 to 6:00.
fn drawn(tab: BrowserTab, selector: Str, along: Str = ".cursor-area") -> List<Text> {
  area = tab.bounding_box(css(along))
  tab.bounding_boxes(css(selector)).map(box => {
    [box.x, box.x + box.width]
      .map(x => {
        minute = ((x - area.x) / area.width * 240.0).round().to_int_clamped(-999, 999)
        "{2 + minute / 60}:{(minute % 60).zero_pad(2)}"
      })
      .join("-")
  })
}

test "the cursor reads out each room and each adult" {
  set_time_limit(120s)
  tab = open_tab("/")
  expect tab.texts(css(".clock")) == ["4:05"]
  expect tab.texts(css(".present")) == [
    "8 children at 1:6 (youngest 4)",
    "10 children at 1:8 (youngest 6)",
    "11 children at 1:12 (youngest 8)",
  ]
  expect tab.texts(css(".need")) == ["Needs 2, has 2", "Needs 2, has 1", "Needs 1, has 2"]
  expect tab.texts(css(".is-short")) == ["Needs 2, has 1"]
  expect tab.texts(css(".whereabouts"))
    == ["in Acorn", "in Acorn", "on a break", "in Maple", "in Oak", "in Oak"]

  tab.type("Minute to read", "{16 * 60 + 45}")
  expect tab.texts(css(".present"))[0] == "5 children at 1:8 (youngest 5)"
  expect tab.texts(css(".whereabouts"))
    == ["on a break", "off", "in Maple", "in Maple", "in Oak", "in Acorn"]
}

fn present_at(tab: BrowserTab, minute: Int) -> List<Text> {
  tab.type("Minute to read", "{minute}")
  tab.texts(css(".present"))
}

test "a closed room names the room that it joined, even after that one has closed" {
  set_time_limit(120s)
  tab = open_with(kept_on_monday([acorn_joins_maple, maple_joins_oak]))
  expect present_at(tab, pm(4, 29))[0] == "4 children at 1:4 (youngest 4)"
  expect present_at(tab, pm(4, 30))[0] == "Closed. Joined Maple at 4:30"
  expect present_at(tab, pm(5, 15)) == [
    "Closed. Joined Maple at 4:30",
    "Closed. Joined Oak at 5:15",
    "6 children at 1:4 (youngest 4)",
  ]
  show_day(tab, "Tuesday")
  expect present_at(tab, pm(5, 30))[0] == "No children"
}

test "the cursor follows the pointer" {
  set_time_limit(120s)
  tab = open_tab("/")
  area = tab.bounding_box(css(".cursor-area"))
  tab.point_at(css(".cursor-area"), area.width * 20.5 / 240.0, 20.0)
  expect tab.texts(css(".clock")) == ["2:20"]
  expect tab.texts(css(".present")) == ["No children", "No children", "No children"]
  expect drawn(tab, ".cursor")[0].starts_with("2:20-")
}

test "each bar lies over its own minutes" {
  set_time_limit(120s)
  tab = open_tab("/")
  tab.resize(1600, 900)
  expect drawn(tab, "[aria-label=Acorn] .missing") == ["4:29-4:30"]
  expect drawn(tab, "[aria-label=Maple] .missing") == ["4:00-4:15"]
  expect drawn(tab, "[aria-label=Maple] .covered") == ["3:00-6:00", "3:20-4:00", "4:15-4:30"]
  expect drawn(tab, "[aria-label=Oak] .spare") == ["3:00-3:15", "4:00-4:45", "5:00-5:30"]
  expect drawn(tab, ".staff-lane .on-break") == ["4:45-5:00", "4:00-4:15"]
  expect drawn(tab, ".on-duty.room-0") == ["2:15-4:45", "5:00-6:00", "2:30-4:29", "4:45-5:00"]
  expect drawn(tab, "[aria-label=Maple] .headcount")[..3] == ["3:00-3:20", "3:20-4:00", "4:00-4:30"]
  expect tab.texts(css("[aria-label=Maple] .count")).join(" ") == "8 11 10 8 7 5 4 2 1"
}

test "each missing adult has a red bar, even in a room that never has one" {
  set_time_limit(120s)
  tab = open_with(sheet_of([(9, "Red", "2-6"), (9, "Red", "2-6"), (4, "Red", "4-4:30")], []))
  tab.resize(1600, 900)
  expect drawn(tab, "[aria-label=Red] .missing") == ["2:00-6:00", "4:00-4:30"]
}

test "a one-minute shortage is wide enough to see, on a phone and in a long day" {
  set_time_limit(120s)
  tab = open_with(sheet_of([(9, "Red", "7am-6")], [("Ann", "Red", "7am-6, break 4-4:01")]))
  tab.resize(360, 740)
  for bar in [".lane .missing", ".strip .short"] { expect tab.bounding_box(css(bar)).width >= 2.0 }
}

test "a step is as high as its share of the room's places" {
  set_time_limit(120s)
  tab = open_tab("/")
  full = tab.bounding_box(css("[aria-label=Maple] .steps")).height
  heights = tab.bounding_boxes(css("[aria-label=Maple] .headcount")).map(box => box.height)
  expect heights.map(it => (it / full * 12.0).to_fixed(0)).join(" ") == "8 11 10 8 7 5 4 2 1"
}

test "a day's tab marks each shortage in its own room's strip" {
  set_time_limit(120s)
  tab = open_tab("/")
  tab.resize(1600, 900)
  (maple, oak) = ("[role=tab]:nth-child(4) .room-1", "[role=tab]:nth-child(4) .room-2")
  expect drawn(tab, "{oak} .in-use", along: oak) == ["3:15-6:00"]
  expect drawn(tab, "{oak} .short", along: oak) == ["5:30-6:00"]
  expect tab.count(css("{maple} .short")) == 0
}
