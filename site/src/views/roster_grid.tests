import test_tabs { BrowserTab, css, open_tab, role, wait }
import ../rules/fixtures {
  add_unlabeled_break, five_rooms, oak_and_maple, pm, sheet_of, three_rooms,
}
import ./driving { cell_of, open_with, row_of, save_in_other_tab, statuses, toggle_filter, type_in }

with test_tabs

fn small_program() -> BrowserTab {
  open_with(
    sheet_of([(9, "Red", "3-5"), (9, "Red", "3-5"), (9, "Red", "3-4")], [("Ann", "Red", "3-5")])
  )
}

fn go_to(tab: BrowserTab, name: Str, columns_over: Int) {
  tab.click(css("td", text: name))
  for _ in 0..columns_over { tab.press("right") }
}

fn retype(tab: BrowserTab, text: Str) {
  tab.press("enter")
  tab.type(css("td input"), text)
  tab.press("enter")
}

// Types hours that have to be held in their cell, gives them up, and returns the reason.
fn refusal_of(tab: BrowserTab, text: Str) -> Text {
  retype(tab, text)
  expect tab.count(css("td input")) == 1 and tab.is_disabled("Undo")
  reason = tab.texts(css(".toast")).join("")
  tab.press("escape")
  wait(11s)
  reason
}

test "typed hours are tidied, counted on their own day, and saved" {
  set_time_limit(120s)
  tab = small_program()
  go_to(tab, "Kid 2", 5)
  retype(tab, "315 to 4")
  tab.reload()
  expect row_of(tab, "Kid 2").starts_with("Kid 2|9|Red|3:00–5:00||3:15–4:00||")
  expect statuses(tab)[..3] == ["Covered", "No children", "45 min short"]
}

test "a younger age tightens the room's ratio" {
  set_time_limit(120s)
  tab = small_program()
  go_to(tab, "Kid 3", 1)
  retype(tab, "4")
  expect tab.texts(css(".shortage .title")) == ["Red, 3:00–4:00"]
}

test "a one-minute break is a one-minute shortage" {
  set_time_limit(120s)
  tab = small_program()
  go_to(tab, "Ann", 2)
  retype(tab, "3-5, break 4:10-4:11")
  expect tab.texts(css(".shortage .title")) == ["Red, 4:10–4:11"]
}

test "a second break is held until it's labeled, and then the room is short through both" {
  set_time_limit(120s)
  tab = small_program()
  go_to(tab, "Ann", 2)
  retype(tab, "12-6, break 3-3:15, 4-4:15")
  expect tab.has_text(css(".toast"), "4:00–4:15 runs into") and tab.is_disabled("Undo")
  tab.type("Ann, Monday", "12-6, break 3-3:15, break 4-4:15")
  tab.press("enter")
  expect tab.texts(css(".shortage .title")) == ["Red, 3:00–3:15", "Red, 4:00–4:15"]
}

test "a break between two spans is refused without its label" {
  set_time_limit(120s)
  tab = open_with(oak_and_maple([("Kim", "Maple", "3-6")], [("Ann", "Maple", "")]))
  go_to(tab, "Ann", 2)
  expect refusal_of(tab, "12-4, 4-4:15, 4:15-6").contains("4:00–4:15 runs into")
  expect refusal_of(tab, "2-4, 4-6").contains("2:00–4:00 runs into")
  expect refusal_of(tab, "12-4, break 4-4:15").contains("isn't during this shift")
}

test "a labeled break between two spans leaves the room short, as a gap or a visit does" {
  set_time_limit(120s)
  tab = open_with(oak_and_maple([("Kim", "Maple", "3-6")], [("Ann", "Maple", "")]))
  for (shift, status, stretch) in [
    ("12-4, break 4-4:15, 4:15-6", "15 min short", "Maple, 4:00–4:15"),
    ("2-4, Oak 4-6", "2 h short", "Maple, 4:00–6:00"),
    ("12-4, 4:15-6", "15 min short", "Maple, 4:00–4:15"),
  ] {
    go_to(tab, "Ann", 2)
    retype(tab, shift)
    expect statuses(tab)[0] == status and tab.texts(css(".shortage .title")) == [stretch]
  }
}

test "an evening visit is held until it says pm, and then leaves the usual room short" {
  set_time_limit(120s)
  tab = open_with(oak_and_maple([("Kim", "Maple", "3-8")], [("Ann", "Maple", "")]))
  go_to(tab, "Ann", 2)
  expect refusal_of(tab, "3-8, Oak 7-7:30")
    .contains("“7-7:30” could be morning or evening. Add am or pm.")
  retype(tab, "3-8, Oak 7-7:30pm")
  expect statuses(tab)[0] == "30 min short"
}

test "a whole day from 6:30 is counted, for a child, a shift, a break and a visit" {
  set_time_limit(120s)
  tab = open_with(three_rooms())
  type_in(tab, "Kid 1", "Monday", "6:30-5:30pm\n")
  expect tab.texts(cell_of("Kid 1", "Monday")) == ["6:30am–5:30pm"]
  expect statuses(tab)[0] == "8 h 30 min short"
  type_in(tab, "Ann", "Monday", "6-6pm, break 6:30-12:30pm\n")
  expect statuses(tab)[0] == "6 h short"
  type_in(tab, "Bo", "Monday", "3-6, Acorn 6:45-13:00\n")
  expect statuses(tab)[0] == "15 min short"
}

test "when only the end says am or pm, the start is as late as it can be" {
  set_time_limit(120s)
  tab = open_with(three_rooms())
  for (typed, shown) in [
    ("8-5pm", "8:00am–5:00pm"), ("8-9pm", "8:00pm–9:00pm"),
    ("5:30-9am", "5:30am–9:00am"), ("7-12am", "7:00pm–12:00am"),
  ] {
    type_in(tab, "Kid 1", "Monday", "{typed}\n")
    expect tab.texts(cell_of("Kid 1", "Monday")) == [shown]
  }
}

test "evening hours that were already saved get no warning, and outlast an edit of their row" {
  set_time_limit(120s)
  tab = open_with(oak_and_maple([("Kim", "Maple", "18:00-18:30")], [("Ann", "Maple", "3-6:30")]))
  expect tab.count(css(".alert")) == 0 and statuses(tab)[0] == "Covered"
  go_to(tab, "Kim", 1)
  retype(tab, "8")
  tab.click("Edit or remove Kim")
  expect tab.value(role(:field, "Monday")) == "6:00–6:30pm"
  tab.click("Save")
  expect not tab.is_visible("Save") and row_of(tab, "Kim") == "Kim|8|Maple|6:00–6:30pm|||||"
  expect statuses(tab)[0] == "Covered"
}

test "unlabeled breaks that were already saved are pointed out, and mended a day at a time" {
  set_time_limit(120s)
  var sheet =
    sheet_of([(9, "Red", "3-5")], [("Ann", "Red", "12-6, break 2-2:15|12-6, break 2-2:15")])
  for day in [Weekday.monday, :tuesday] { add_unlabeled_break(edit sheet, day) }

  tab = open_with(sheet)
  expect tab.texts(css(".alert")).map(it => Text(it.cut(',').0))
    == ["Check Ann's Monday", "Check Ann's Tuesday"]
  go_to(tab, "Ann", 2)
  retype(tab, "12-6, break 2-2:15, break 4-4:15")
  expect statuses(tab)[0] == "15 min short" and tab.count(css(".alert")) == 1
  expect tab.has_text(css(".alert"), "Tuesday, which may be counted wrongly. 4:00–4:15 runs into")
}

test "a double booking stays in its cell until it's mended or given up" {
  set_time_limit(120s)
  tab = small_program()
  go_to(tab, "Ann", 2)
  retype(tab, "Red 3-5, Blue 4-6")
  expect tab.has_text(css(".toast"), "4:00–5:00 is booked twice")
  expect tab.value("Ann, Monday") == "Red 3-5, Blue 4-6"
  tab.press("escape")
  expect row_of(tab, "Ann").starts_with("Ann|Red|3:00–5:00|") and tab.is_disabled("Undo")
}

test "leaving a cell keeps good hours, and says that bad ones weren't kept" {
  set_time_limit(120s)
  tab = small_program()
  for typed in ["3-5:10", "3-"] {
    go_to(tab, "Kid 1", 3)
    tab.press("enter")
    tab.type("Kid 1, Monday", typed)
    tab.click("Find a child")
  }

  expect statuses(tab)[0] == "10 min short"
  expect tab.has_text(css(".toast"), "Not changed.")
}

test "a paste is kept whole or not at all, and is one step to undo" {
  set_time_limit(120s)
  tab = small_program()
  go_to(tab, "Kid 1", 4)
  tab.paste(css(":focus"), "3-4\nsoon")
  expect statuses(tab)[1] == "No children"
  tab.paste(css(":focus"), "3-4\n4-4:30")
  expect statuses(tab)[1] == "1 h 30 min short"
  tab.press("ctrl+z")
  expect statuses(tab)[1] == "No children"
}

test "an edit in a search's results goes to the child who was found" {
  set_time_limit(120s)
  tab = small_program()
  tab.type("Find a child", "4:00")
  go_to(tab, "Kid 3", 3)
  tab.press("delete")
  tab.type("Find a child", "")
  expect row_of(tab, "Kid 3").starts_with("Kid 3|9|Red||")
  expect row_of(tab, "Kid 1").starts_with("Kid 1|9|Red|3:00–5:00|")
}

test "a click on a grid that's partly off the screen picks the row that was clicked" {
  set_time_limit(120s)
  tab = open_tab("/")
  tab.resize(1280, 800)
  go_to(tab, "Ivy Chen", 3)
  tab.press("enter")
  expect tab.value("Ivy Chen, Monday") == "2:30–4:30"
}

test "moving a child to another room leaves each day's hours where they were" {
  set_time_limit(120s)
  tab = open_with(sheet_of([(9, "Red", "3-4:01|3-4:02|3-4:03|3-4:04|3-4:05")], []))
  go_to(tab, "Kid 1", 2)
  tab.press("enter")
  tab.type(css("td select"), "Blue")
  tab.click("Find a child")
  expect row_of(tab, "Kid 1") == "Kid 1|9|Blue|3:00–4:01|3:00–4:02|3:00–4:03|3:00–4:04|3:00–4:05|"
  expect tab.texts(css(".shortage .title")) == ["Blue, 3:00–4:01"]
}

test "finishing a cell keeps the hours that were saved in its row while it was open" {
  set_time_limit(120s)
  tab = small_program()
  go_to(tab, "Kid 1", 1)
  retype(tab, "4.5")
  tab.click("Edit or remove Kid 1")
  tab.type(role(:field, "Tuesday"), "3-6")
  tab.click("Save")
  tab.type(css("td input"), "4")
  tab.press("enter")
  expect row_of(tab, "Kid 1") == "Kid 1|4|Red|3:00–5:00|3:00–6:00||||"
}

test "an edit changes its own cell alone, even if all the others have changed since it began" {
  set_time_limit(120s)
  tab = open_tab("/")
  for at, typed in ["Annie", "Green", "1:00–2:00", "1:00–2:00", "1:00–2:00", "1:00–2:00", ""] {
    save_in_other_tab(tab, sheet_of([], [("Ann", "Red", "3-5|3-5|3-5|3-5|3-5")]))
    go_to(tab, "Ann", at)
    tab.press("enter")
    save_in_other_tab(tab, sheet_of([], [("Anne", "Blue", "3-4|3-4|3-4|3-4|3-4")]))
    tab.type(css("td input, td select"), typed)
    tab.click("Find a child")

    var cells: List<Text> = ["Anne", "Blue"]
    cells.grow_by(5, "3:00–4:00")
    cells[at] = typed
    expect row_of(tab, cells[0]) == "{cells.join("|")}|"
  }
}

test "a pasted break that's refused isn't reported as a change" {
  set_time_limit(120s)
  tab = small_program()
  go_to(tab, "Ann", 2)
  tab.paste(css(":focus"), "3-5, brake 4-4:15")
  expect statuses(tab)[0] == "Covered" and not tab.is_visible("Changed 1 cell")
  tab.paste(css(":focus"), "3-5, break 4-4:15")
  expect statuses(tab)[0] == "15 min short" and tab.is_visible("Changed 1 cell")
}

test "the grid reports a change just when the sheet has changed, and its other news still shows" {
  set_time_limit(120s)
  tab = small_program()
  go_to(tab, "Kid 1", 0)
  for pasted in ["Bo", "99", "Blue", "soon", "3-4"] {
    for is_pasting in [true, false] {
      before = tab.stored(:unsent, "sheet")
      if is_pasting { tab.paste(css(":focus"), pasted) } else { tab.press("delete") }
      expect tab.is_visible("Changed 1 cell") == (tab.stored(:unsent, "sheet") != before)
    }

    tab.press("ctrl+c")
    expect tab.is_visible("Copied 1 cell")
    tab.press("right")
  }

  for age in ["99", "x"] {
    go_to(tab, "Bo", 1)
    retype(tab, age)
  }

  expect tab.is_visible("Age: This isn't in the right format.")
}

test "a printout of a search says that it leaves children out" {
  set_time_limit(120s)
  tab = open_tab("/")
  tab.type("Find a child", "Ivy")
  tab.set_printing(true)
  expect tab.is_visible("Showing 1 of 34 children")
}

// How many children the grid lists, and what it says above them.
fn listing(tab: BrowserTab) -> (Int, Text) {
  (tab.count(css(".children .room-name")), tab.texts(css(".showing")).join(""))
}

test "on screen and on paper, the list is either whole or says how much of it there is" {
  set_time_limit(120s)
  tab = open_tab("/")

  // Each room joins those that are already in the filter.
  for (search, room, listed) in [
    ("", "", 34), ("Ivy", "", 1), ("zzz", "", 0), ("a", "", 34), ("", "Acorn", 9), ("2:30", "", 2),
    ("", "Oak", 23), ("", "Maple", 34),
  ] {
    tab.type("Find a child", search)
    if not room.is_empty() { toggle_filter(tab, room) }
    notice = if listed == 34 { "" } else { "Showing {listed} of 34 children" }
    for is_printing in [true, false] {
      tab.set_printing(is_printing)
      expect listing(tab) == (listed, notice)
    }
  }
}

test "whatever is open when printing starts, the printout has everybody and nothing over them" {
  set_time_limit(240s)
  tab = open_with(oak_and_maple(List.filled(150, ("Kim", "Oak", "3-4")), [("Ann", "Oak", "3-6")]))
  for button in ["Add a child", "Paste staff", "Rooms and ratios", "Add a merger", "Sheet"] {
    tab.click(button)
    tab.set_printing(true)
    expect listing(tab) == (150, "") and tab.count(css(".staff .room-name")) == 1
    expect not tab.is_visible(css("dialog"))
    tab.set_printing(false)
    expect button == "Sheet" or tab.is_visible(css("dialog"))
    tab.press("escape")
  }
}

fn rename_first_room(tab: BrowserTab, name: Str) {
  tab.click("Rooms and ratios")
  tab.type("Name of room 1", name)
  tab.click("Save")
}

test "renaming the room that's being filtered on lists everybody again" {
  set_time_limit(120s)
  tab = open_tab("/")
  toggle_filter(tab, "Acorn")
  expect listing(tab) == (9, "Showing 9 of 34 children")
  rename_first_room(tab, "Library")
  expect listing(tab) == (34, "")
}

test "however a name stops being a room's, it leaves the filter for good, and the rest stay" {
  set_time_limit(120s)
  sheet = sheet_of([(9, "Red", "3-5"), (9, "Blue", "3-5"), (9, "Blue", "3-4")], [])
  var without_green = copy sheet
  without_green.set_rooms(sheet.rooms[..2])
  tab = open_with(sheet)

  // The room is removed, or the whole sheet is replaced, and then it's back.
  for changed in [without_green, oak_and_maple(List.filled(3, ("Kim", "Oak", "3-6")), [])] {
    toggle_filter(tab, "Green")
    expect listing(tab).0 == 0
    for saved in [changed, sheet] {
      save_in_other_tab(tab, saved)
      expect listing(tab) == (3, "")
    }
  }

  // A new name is undone and redone. It has the marks that a filter is written with.
  rename_first_room(tab, "Art: 100%")
  for room in ["Art: 100%", "Blue"] { toggle_filter(tab, room) }
  tab.type("Find a child", "5:00")
  expect listing(tab).0 == 2
  for button in ["Undo", "Redo"] {
    tab.click(button)
    expect tab.texts(css(".children .room-name")) == ["Blue"]
    expect tab.is_visible("Filter by Room (1)")
  }
}

test "a long room name isn't cut off, on a desktop, a phone or paper" {
  set_time_limit(120s)
  tab = open_with(five_rooms("3-6"))
  for (width, is_printing) in [(1400, false), (360, false), (720, true)] {
    tab.resize(width, 900)
    tab.set_printing(is_printing)
    expect not tab.overflows_horizontally(css("html"))
    cells = tab.bounding_boxes(css(".roster td:has(.room-0)"))
    expect cells.size == 4
    for i, name in tab.bounding_boxes(css(".roster td .room-0")) {
      (left, right) = (name.x - cells[i].x, cells[i].x + cells[i].width - name.x - name.width)

      // A name that reaches into the cell's padding ends in "…".
      expect right > left - 1.0
    }
  }
}
