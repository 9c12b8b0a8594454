// Hours and shifts that are typed in the grids, and what's refused.
import test_tabs { BrowserTab, css, role, wait }
import ../rules/fixtures {
  add_unlabeled_break, oak_and_maple, sheet_of, small_program, three_rooms,
}
import ../rules/spans { Weekday }
import ./driving { cell_of, open_with, row_of, statuses, type_in }

with test_tabs

// Types hours that have to be held in Ann's Monday cell, gives them up, and returns the reason.
fn refusal_of(tab: BrowserTab, text: Str) -> Text {
  type_in(tab, "Ann", "Monday", "{text}\n")
  expect tab.count(css("td input")) == 1 and tab.is_disabled("Undo")
  reason = tab.texts(css(".toast")).join("")
  tab.press("escape")
  wait(11s)
  reason
}

test "typed hours are tidied, counted on their own day, and saved" {
  set_time_limit(120s)
  tab = open_with(small_program())
  type_in(tab, "Kid 2", "Wednesday", "315 to 4\n")
  tab.reload()
  expect row_of(tab, "Kid 2").starts_with("Kid 2|9|Red|3:00–5:00||3:15–4:00||")
  expect statuses(tab)[..3] == ["Covered", "No children", "45 min short"]
}

test "a one-minute break is a one-minute shortage" {
  set_time_limit(120s)
  tab = open_with(small_program())
  type_in(tab, "Ann", "Monday", "3-5, break 4:10-4:11\n")
  expect tab.texts(css(".shortage .title")) == ["Red, 4:10–4:11"]
}

test "a second break is held until it's labeled, and then the room is short through both" {
  set_time_limit(120s)
  tab = open_with(small_program())
  type_in(tab, "Ann", "Monday", "12-6, break 3-3:15, 4-4:15\n")
  expect tab.has_text(css(".toast"), "4:00–4:15 runs into") and tab.is_disabled("Undo")
  tab.type("Ann, Monday", "12-6, break 3-3:15, break 4-4:15")
  tab.press("enter")
  expect tab.texts(css(".shortage .title")) == ["Red, 3:00–3:15", "Red, 4:00–4:15"]
}

test "a break between two spans is refused without its label" {
  set_time_limit(120s)
  tab = open_with(oak_and_maple([("Kim", "Maple", "3-6")], [("Ann", "Maple", "")]))
  expect refusal_of(tab, "12-4, 4-4:15, 4:15-6").contains("4:00–4:15 runs into")
  expect refusal_of(tab, "2-4, 4-6").contains("2:00–4:00 runs into")
  expect refusal_of(tab, "12-4, break 4-4:15").contains("isn't during this shift")
}

test "a labeled break between two spans leaves the room short, as a gap or a visit does" {
  set_time_limit(120s)
  tab = open_with(oak_and_maple([("Kim", "Maple", "3-6")], [("Ann", "Maple", "")]))
  for (shift, status, stretch) in [
    ("12-4, break 4-4:15, 4:15-6", "15 min short", "Maple, 4:00–4:15"),
    ("2-4, Oak 4-6", "2 h short", "Maple, 4:00–6:00"),
    ("12-4, 4:15-6", "15 min short", "Maple, 4:00–4:15"),
  ] {
    type_in(tab, "Ann", "Monday", "{shift}\n")
    expect statuses(tab)[0] == status and tab.texts(css(".shortage .title")) == [stretch]
  }
}

test "an evening visit is held until it says pm, and then leaves the usual room short" {
  set_time_limit(120s)
  tab = open_with(oak_and_maple([("Kim", "Maple", "3-8")], [("Ann", "Maple", "")]))
  expect refusal_of(tab, "3-8, Oak 7-7:30")
    .contains("“7-7:30” could be morning or evening. Add am or pm.")
  type_in(tab, "Ann", "Monday", "3-8, Oak 7-7:30pm\n")
  expect statuses(tab)[0] == "30 min short"
}

test "a whole day from 6:30 is counted, for a child, a shift, a break and a visit" {
  set_time_limit(120s)
  tab = open_with(three_rooms())
  type_in(tab, "Kid 1", "Monday", "6:30-5:30pm\n")
  expect tab.texts(cell_of("Kid 1", "Monday")) == ["6:30am–5:30pm"]
  expect statuses(tab)[0] == "8 h 30 min short"
  type_in(tab, "Ann", "Monday", "6-6pm, break 6:30-12:30pm\n")
  expect statuses(tab)[0] == "6 h short"
  type_in(tab, "Bo", "Monday", "3-6, Acorn 6:45-13:00\n")
  expect statuses(tab)[0] == "15 min short"
}

test "when only the end says am or pm, the start is as late as it can be" {
  set_time_limit(120s)
  tab = open_with(three_rooms())
  for (typed, shown) in [
    ("8-5pm", "8:00am–5:00pm"), ("8-9pm", "8:00pm–9:00pm"),
    ("5:30-9am", "5:30am–9:00am"), ("7-12am", "7:00pm–12:00am"),
  ] {
    type_in(tab, "Kid 1", "Monday", "{typed}\n")
    expect tab.texts(cell_of("Kid 1", "Monday")) == [shown]
  }
}

test "evening hours that were already saved get no warning, and outlast an edit of their row" {
  set_time_limit(120s)
  tab = open_with(oak_and_maple([("Kim", "Maple", "18:00-18:30")], [("Ann", "Maple", "3-6:30")]))
  expect tab.count(css(".alert")) == 0 and statuses(tab)[0] == "Covered"
  type_in(tab, "Kim", "Age", "8\n")
  tab.click("Edit or remove Kim")
  expect tab.value(role(:field, "Monday")) == "6:00–6:30pm"
  tab.click("Save")
  expect not tab.is_visible("Save") and row_of(tab, "Kim") == "Kim|8|Maple|6:00–6:30pm|||||"
  expect statuses(tab)[0] == "Covered"
}

test "unlabeled breaks that were already saved are pointed out, and mended a day at a time" {
  set_time_limit(120s)
  var sheet =
    sheet_of([(9, "Red", "3-5")], [("Ann", "Red", "12-6, break 2-2:15|12-6, break 2-2:15")])
  for day in [Weekday.monday, :tuesday] { add_unlabeled_break(edit sheet, day) }

  tab = open_with(sheet)
  expect tab.texts(css(".alert")).map(it => Text(it.cut(',').0))
    == ["Check Ann's Monday", "Check Ann's Tuesday"]
  type_in(tab, "Ann", "Monday", "12-6, break 2-2:15, break 4-4:15\n")
  expect statuses(tab)[0] == "15 min short" and tab.count(css(".alert")) == 1
  expect tab.has_text(css(".alert"), "Tuesday, which may be counted wrongly. 4:00–4:15 runs into")
}

test "a double booking stays in its cell until it's mended or given up" {
  set_time_limit(120s)
  tab = open_with(small_program())
  type_in(tab, "Ann", "Monday", "Red 3-5, Blue 4-6\n")
  expect tab.has_text(css(".toast"), "4:00–5:00 is booked twice")
  expect tab.value("Ann, Monday") == "Red 3-5, Blue 4-6"
  tab.press("escape")
  expect row_of(tab, "Ann").starts_with("Ann|Red|3:00–5:00|") and tab.is_disabled("Undo")
}

test "leaving a cell keeps good hours, and says that bad ones weren't kept" {
  set_time_limit(120s)
  tab = open_with(small_program())
  for typed in ["3-5:10", "3-"] {
    tab.click(cell_of("Kid 1", "Monday"))
    tab.press("enter")
    tab.type("Kid 1, Monday", typed)
    tab.click("Find a child")
  }

  expect statuses(tab)[0] == "10 min short"
  expect tab.has_text(css(".toast"), "Not changed.")
}
