import test_tabs { BrowserTab, css, wait }
import ../rules/fixtures { three_rooms }
import ./driving {
  cell_of, open_with, press_keys, row_of, save_in_other_tab, saved_sheet, set_cell, statuses,
  toggle_filter, type_in,
}

with test_tabs

const two_breaks = "3-6, break 4-4:15, break 5-5:15"

fn monday_of(tab: BrowserTab, name: Str) -> Text { tab.texts(cell_of(name, "Monday"))[0] }

// A hand holds the button for a moment, and the browser sees what has moved under the pointer.
fn press_on(tab: BrowserTab, cell: Str) {
  tab.hover(cell)
  tab.pointer_down()
  wait(200ms)
}

fn click_slowly(tab: BrowserTab, cell: Str) {
  press_on(tab, cell)
  tab.pointer_up()
}

test "a click that finishes a taller shift picks the next adult alone" {
  set_time_limit(120s)
  (key, hours) = each(("", "2:30–6:00"), ("delete", ""))
  tab = open_with(three_rooms())
  tab.resize(1400, 900)
  tab.scroll_by(css("h1"), 0.0, 5000.0)
  type_in(tab, "Ann", "Monday", two_breaks)
  click_slowly(tab, cell_of("Bo", "Monday"))
  expect tab.count(css(".staff td[aria-selected=true]")) == 1
  if key.is_empty() { press_keys(tab, "2:30-6\n") } else { tab.press(key) }
  expect monday_of(tab, "Ann") == "3:00–6:00 break 4:00–4:15 break 5:00–5:15"
  expect monday_of(tab, "Bo") == hours
  expect not key.is_empty() or statuses(tab)[0] == "30 min short"
}

test "a click that finishes an age picks the child who was there before the list was sorted" {
  set_time_limit(120s)
  tab = open_with(three_rooms())
  tab.click(css(".children th button", text: "Age"))
  type_in(tab, "Kid 1", "Age", "10")
  click_slowly(tab, cell_of("Kid 5", "Monday"))
  press_keys(tab, "2-4\n")
  expect ["Kid 5", "Kid 6"].map(it => monday_of(tab, it)) == ["2:00–4:00", "3:00–5:00"]
  tab.scroll_by(css(".children .sheet-grid"), 0.0, 1000.0)
  expect row_of(tab, "Kid 1").starts_with("Kid 1|10|Acorn|3:00–4:30|")
}

test "after Tab takes a child out of the list, the next child doesn't get her hours" {
  set_time_limit(120s)
  tab = open_with(three_rooms())
  toggle_filter(tab, "Acorn")
  type_in(tab, "Kid 1", "Room", "M\t3-6\n")
  toggle_filter(tab, "Acorn")
  expect row_of(tab, "Kid 1").starts_with("Kid 1|4|Maple|")
    and monday_of(tab, "Kid 2") == "3:00–4:30"
}

// Lists the children by age, on Acorn alone, or as the search for 4:30 finds them.
fn arranged(how: Str) -> BrowserTab {
  tab = open_with(three_rooms())
  tab.resize(1400, 900)
  match how {
    "sorted" => tab.click(css(".children th button", text: "Age"))
    "filtered" => toggle_filter(tab, "Acorn")
    "searched" => tab.type("Find a child", "4:30")
    else => tab.scroll_by(css("h1"), 0.0, 5000.0)
  }

  tab
}

test "however saving moves the rows, the next entry goes to just the cells that were pressed" {
  set_time_limit(400s)
  (how, name, heading, typed, next) = each(
    ("as typed", "Ann", "Monday", two_breaks, "Bo"),
    ("sorted", "Kid 1", "Age", "10", "Kid 5"),
    ("filtered", "Kid 1", "Room", "Oak", "Kid 2"),
    ("searched", "Kid 1", "Friday", "3-4", "Kid 2"),
  )
  tab = arranged(how)
  for gesture in ["click", "slip", "double click", "drag"] {
    var sheet = three_rooms()
    save_in_other_tab(tab, sheet)
    type_in(tab, name, heading, typed)
    set_cell(edit sheet, name, heading, typed)
    cell = cell_of(next, "Monday")
    before = tab.bounding_box(cell)
    if gesture == "double click" {
      tab.double_click(cell)
      expect tab.is_focused("{next}, Monday")
      tab.press("escape")
    } else {
      press_on(tab, cell)
      now = tab.bounding_box(cell)
      if gesture == "slip" {
        tab.point_at(cell, before.width / 2.0 + 6.0, before.y - now.y + before.height / 2.0 + 2.0)
      } else if gesture == "drag" {
        tab.point_at(cell_of(next, "Tuesday"), 20.0, 10.0)
        set_cell(edit sheet, next, "Tuesday", "")
      }

      tab.pointer_up()
    }

    tab.press("delete")
    set_cell(edit sheet, next, "Monday", "")
    expect saved_sheet(tab) == sheet
  }
}

test "a click on a pencil opens that person's form, though it moves their row" {
  set_time_limit(120s)
  tab = arranged("sorted")
  type_in(tab, "Kid 1", "Age", "10")
  click_slowly(tab, "Edit or remove Kid 5")
  expect tab.is_visible("Edit Kid 5")
}

test "dragging selects a block, in either direction" {
  set_time_limit(120s)
  tab = open_with(three_rooms())
  var sheet = three_rooms()
  for (from, to, names) in [("Kid 1", "Kid 3", [1, 2, 3]), ("Kid 7", "Kid 5", [5, 6, 7])] {
    tab.drag(cell_of(from, "Monday"), cell_of(to, "Tuesday"))
    tab.hover(cell_of("Kid 4", "Friday"))
    tab.press("delete")
    for number in names {
      for day in ["Monday", "Tuesday"] { set_cell(edit sheet, "Kid {number}", day, "") }
    }

    expect saved_sheet(tab) == sheet
  }
}

test "however the picked child leaves the list, nobody is changed until another is picked" {
  set_time_limit(400s)
  way = each("tab", "shift+tab", "enter", "click", "double click", "paste", "other tab")
  tab = arranged("filtered")

  // Enter has nobody to move on to from the last child, and a click needs a row to take her place.
  name = if way.ends_with("click") { "Kid 3" } else { "Kid 4" }
  var sheet = three_rooms()
  set_cell(edit sheet, name, "Room", "Oak")
  tab.click(cell_of(name, "Room"))
  if way is not "paste" | "other tab" { press_keys(tab, "o") }
  match way {
    "click" => click_slowly(tab, cell_of(name, "Monday"))
    "double click" => tab.double_click(cell_of(name, "Monday"))
    "paste" => tab.paste(css(":focus"), "Oak")
    "other tab" => save_in_other_tab(tab, sheet)
    else => tab.press(way)
  }

  // Each of these suits one column or another.
  for (step, text) in [("home", "Zed"), ("right", "9"), ("right", "Maple"), ("right", "1-2")] {
    tab.press(step)
    press_keys(tab, "{text}\n")
    tab.paste(css(":focus"), text)
    tab.press("delete")
  }

  expect saved_sheet(tab) == sheet and tab.count(css("dialog[open]")) == 0
  expect tab.has_text(css(".children"), "Nobody is picked")
  tab.press("up")
  expect not tab.has_text(css(".children"), "Nobody is picked")
  press_keys(tab, "1-2\n")
  set_cell(edit sheet, "Kid 2", "Monday", "1-2")
  expect saved_sheet(tab) == sheet
}

test "Enter goes on to the next child, and Tab stays with one whom the sort has moved" {
  set_time_limit(120s)
  (how, heading, keys, changes) = each(
    ("filtered", "Room", "m\no\n", [("Kid 1", "Room", "Maple"), ("Kid 2", "Room", "Oak")]),
    ("sorted", "Age", "10\to\n", [("Kid 1", "Age", "10"), ("Kid 1", "Room", "Oak")]),
  )
  tab = arranged(how)
  type_in(tab, "Kid 1", heading, keys)
  var sheet = three_rooms()
  for (name, changed, text) in changes { set_cell(edit sheet, name, changed, text) }
  expect saved_sheet(tab) == sheet
}
