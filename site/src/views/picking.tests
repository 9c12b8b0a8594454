import test_tabs { BrowserTab, css, role, wait }
import ../rules/fixtures { three_rooms }
import ./driving { cell_of, open_with, press_keys, row_of, statuses, toggle_filter, type_in }

with test_tabs

const two_breaks = "3-6, break 4-4:15, break 5-5:15"

fn monday_of(tab: BrowserTab, name: Str) -> Text { tab.texts(cell_of(name, "Monday"))[0] }

// A hand holds the button for a moment, and the browser sees what has moved under the pointer.
fn press_on(tab: BrowserTab, cell: Str) {
  tab.hover(cell)
  tab.pointer_down()
  wait(200ms)
}

fn click_slowly(tab: BrowserTab, cell: Str) {
  press_on(tab, cell)
  tab.pointer_up()
}

test "a click that finishes a taller shift picks the next adult alone" {
  set_time_limit(120s)
  (key, hours) = each(("", "2:30–6:00"), ("delete", ""))
  tab = open_with(three_rooms())
  tab.resize(1400, 900)
  tab.scroll_by(css("h1"), 0.0, 5000.0)
  type_in(tab, "Ann", "Monday", two_breaks)
  click_slowly(tab, cell_of("Bo", "Monday"))
  expect tab.count(css(".staff td[aria-selected=true]")) == 1
  if key.is_empty() { press_keys(tab, "2:30-6\n") } else { tab.press(key) }
  expect monday_of(tab, "Ann") == "3:00–6:00 break 4:00–4:15 break 5:00–5:15"
  expect monday_of(tab, "Bo") == hours
  expect not key.is_empty() or statuses(tab)[0] == "30 min short"
}

test "a click that finishes an age picks the child who was there before the list was sorted" {
  set_time_limit(120s)
  tab = open_with(three_rooms())
  tab.click(css(".children th button", text: "Age"))
  type_in(tab, "Kid 1", "Age", "10")
  click_slowly(tab, cell_of("Kid 5", "Monday"))
  press_keys(tab, "2-4\n")
  expect ["Kid 5", "Kid 6"].map(it => monday_of(tab, it)) == ["2:00–4:00", "3:00–5:00"]
  tab.scroll_by(css(".children .sheet-grid"), 0.0, 1000.0)
  expect row_of(tab, "Kid 1").starts_with("Kid 1|10|Acorn|3:00–4:30|")
}

test "after Tab takes a child out of the list, the next child doesn't get her hours" {
  set_time_limit(120s)
  tab = open_with(three_rooms())
  toggle_filter(tab, "Acorn")
  type_in(tab, "Kid 1", "Room", "M\t3-6\n")
  toggle_filter(tab, "Acorn")
  expect row_of(tab, "Kid 1").starts_with("Kid 1|4|Maple|")
    and monday_of(tab, "Kid 2") == "3:00–4:30"
}
