import test_tabs { css, open_tab }
import ../rules/fixtures { add_adult, add_unlabeled_break, sheet_of, three_rooms }
import ./driving { open_with, paste_rows, save_in_other_tab, show_day, statuses, type_in }

with test_tabs

// On Monday, Acorn and Oak have 6 + 8 children at 4:40, Acorn and Maple 5 + 7 at 4:45, and Maple
// and Oak 5 + 7 at 5:00. They're down to the 8 that one adult may have at 5:20, 5:15 and 5:30.
test "each pair of rooms is offered at its earliest time" {
  set_time_limit(120s)
  tab = open_tab("/")
  expect tab.texts(css(".merger .title"))
    == ["Acorn joins Oak at 4:40", "Acorn joins Maple at 4:45", "Maple joins Oak at 5:00"]
  expect tab.texts(css(".merger .detail")) == [
    "Fills 14 of 14 places. Frees 40 min of staff time.",
    "Fills 12 of 12 places. Frees 45 min of staff time.",
    "Fills 12 of 14 places. Frees 30 min of staff time.",
  ]
}

test "a preview moves children and adults, and offers only what can follow it" {
  set_time_limit(120s)
  tab = open_tab("/")
  tab.click("Preview Acorn joins Maple at 4:45")
  expect tab.texts(css(".present"))[..2]
    == ["Closed. Joined Maple at 4:45", "12 children at 1:8 (youngest 5)"]
  expect tab.texts(css(".need"))[..2] == ["Needs 0, has 0", "Needs 2, has 3"]
  expect tab.texts(css(".whereabouts"))[5] == "in Maple"
  expect tab.texts(css(".merger .title")) == ["Maple joins Oak at 5:15"]
  expect tab.count(css(".offer")) == 0 and tab.is_disabled("Undo")

  tab.click("Preview Maple joins Oak at 5:15")
  expect tab.texts(css(".present"))[2] == "13 children at 1:8 (youngest 5)"
  expect tab.texts(css(".whereabouts"))[0] == "in Oak"
  expect tab.is_visible("No more rooms can share for the rest of the day.")
  tab.click("End preview")
  expect tab.count(css(".merger")) == 3
  expect not tab.has_text(css(".tracks"), "Closed")
}

test "a shortage that a preview covers is still on the sheet, and another day ends the preview" {
  set_time_limit(120s)
  tab = open_tab("/")
  show_day(tab, "Thursday")
  expect tab.texts(css(".merger .detail")).map(it => it.ends_with("Covers a shortage."))
    == [true, false, true]
  tab.click("Preview Maple joins Oak at 5:00")
  expect tab.count(css(".shortage")) == 0 and statuses(tab)[3] == "30 min short"
  expect tab.is_visible("End preview")
  show_day(tab, "Friday")
  expect not tab.is_visible("End preview")
}

test "a preview moves later, or ends, when new children would overfill its room" {
  set_time_limit(120s)
  children = List.filled(2, (9, "Red", "3-6")) + List.filled(4, (9, "Blue", "3-6"))
  tab = open_with(sheet_of(children, [("Ann", "Red", "3-6"), ("Bea", "Blue", "3-6")]))
  tab.click("Preview Red joins Blue at 3:00")
  for (hours, notice) in [
    ("4-4:01", "Preview: Red joins Blue at 4:01. The sheet hasn't changed."),
    ("5:59-6", ""),
  ] {
    paste_rows(tab, :children, "Juno\t9\tRed\t{hours}")
    expect tab.texts(css(".preview p")).join("") == notice
    expect tab.texts(css(".whereabouts")) == ["in Red", "in Blue"]
    expect tab.count(css(".overflow")) == 0
  }
}

test "a preview of the sample doesn't come back to hide a shortage in the director's own sheet" {
  set_time_limit(120s)
  tab = open_tab("/")
  for button in ["Preview Acorn joins Oak at 4:40", "Start your own", "Empty the sheet", "Cancel"] {
    tab.click(button)
  }

  paste_rows(tab, :children, "Mia\t9\tAcorn\t3-6\nNoah\t9\tOak\t3-6")
  paste_rows(tab, :staff, "Ann\tOak\t3-6")
  expect tab.texts(css(".shortage .title")) == ["Acorn, 3:00–6:00"]
}

test "however a previewed merger lapses, only a click brings it back, and the others stay" {
  set_time_limit(120s)
  children = [(9, "Red", "3-6"), (9, "Blue", "3-6"), (9, "Green", "3-6")]
  staff = [("Ann", "Blue", "3-6"), ("Bea", "Blue", "3-6")]
  (red, green) = ("Red joins Blue at 3:00", "Green joins Blue at 3:00")
  var in_doubt = sheet_of(children, staff)
  add_unlabeled_break(edit in_doubt, :monday)
  lapses = [
    (sheet_of(children[1..], staff), "Preview: {green}"),
    (sheet_of(children[..2], staff), "Preview: {red}"),
    (sheet_of(children + List.filled(5, children[1]), staff), ""),
    (sheet_of(children, []), ""),
    (in_doubt, ""),
  ]
  tab = open_with(sheet_of(children, staff))
  for (changed, left) in lapses {
    for merger in [red, green] { tab.click("Preview {merger}") }
    for sheet in [changed, sheet_of(children, staff)] {
      save_in_other_tab(tab, sheet)
      expect tab.texts(css(".preview p")).join("").cut('.').0 == left
    }

    if not left.is_empty() { tab.click("End preview") }
  }
}

test "a suggestion says when it would take more staff time" {
  set_time_limit(120s)
  var sheet = three_rooms()
  add_adult(edit sheet, "Di", "Oak", "3-6")
  tab = open_with(sheet)
  tab.click("Rooms and ratios")
  tab.type("Capacity of room 3", "20")
  tab.click("Save")
  expect tab.texts(css(".merger .title"))[0] == "Acorn joins Oak at 3:00"
  expect tab.texts(css(".merger .detail"))[0] == "Fills 12 of 20 places. Takes 2 h more staff time."
}

test "a suggestion says when it would free no staff time" {
  set_time_limit(120s)
  tab = open_with(three_rooms())
  type_in(tab, "Kid 4", "Monday", "3-5\n")
  expect tab.texts(css(".merger .title"))[0] == "Acorn joins Maple at 4:30"
  expect tab.texts(css(".merger .detail"))[0] == "Fills 7 of 7 places. Frees no staff time."
}

test "a double click on Preview previews one merger, and keeps none" {
  set_time_limit(120s)
  tab = open_with(three_rooms())
  tab.double_click("Preview Acorn joins Maple at 4:30")
  expect tab.texts(css(".preview p"))
    == ["Preview: Acorn joins Maple at 4:30. The sheet hasn't changed."]
  expect tab.is_disabled("Undo")
}
