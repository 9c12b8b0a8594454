// An edit to a cell changes that cell, and leaves the rest of its row alone.
import test_tabs { css, open_tab, role }
import ../rules/fixtures { sheet_of, small_program }
import ./driving { cell_of, open_with, row_of, save_in_other_tab, type_in }

with test_tabs

test "a younger age tightens the room's ratio" {
  set_time_limit(120s)
  tab = open_with(small_program())
  type_in(tab, "Kid 3", "Age", "4\n")
  expect tab.texts(css(".shortage .title")) == ["Red, 3:00–4:00"]
}

test "moving a child to another room leaves each day's hours where they were" {
  set_time_limit(120s)
  tab = open_with(sheet_of([(9, "Red", "3-4:01|3-4:02|3-4:03|3-4:04|3-4:05")], []))
  tab.click(cell_of("Kid 1", "Room"))
  tab.press("enter")
  tab.type(css("td select"), "Blue")
  tab.click("Find a child")
  expect row_of(tab, "Kid 1") == "Kid 1|9|Blue|3:00–4:01|3:00–4:02|3:00–4:03|3:00–4:04|3:00–4:05|"
  expect tab.texts(css(".shortage .title")) == ["Blue, 3:00–4:01"]
}

test "finishing a cell keeps the hours that were saved in its row while it was open" {
  set_time_limit(120s)
  tab = open_with(small_program())
  type_in(tab, "Kid 1", "Age", "4.5\n")
  tab.click("Edit or remove Kid 1")
  tab.type(role(:field, "Tuesday"), "3-6")
  tab.click("Save")
  tab.type(css("td input"), "4")
  tab.press("enter")
  expect row_of(tab, "Kid 1") == "Kid 1|4|Red|3:00–5:00|3:00–6:00||||"
}

test "an edit changes its own cell alone, even if all the others have changed since it began" {
  set_time_limit(120s)
  tab = open_tab("/")
  headings = ["Name", "Room", "Monday", "Tuesday", "Wednesday", "Thursday", "Friday"]
  for at, typed in ["Annie", "Green", "1:00–2:00", "1:00–2:00", "1:00–2:00", "1:00–2:00", ""] {
    save_in_other_tab(tab, sheet_of([], [("Ann", "Red", "3-5|3-5|3-5|3-5|3-5")]))
    tab.click(cell_of("Ann", headings[at]))
    tab.press("enter")
    save_in_other_tab(tab, sheet_of([], [("Anne", "Blue", "3-4|3-4|3-4|3-4|3-4")]))
    tab.type(css("td input, td select"), typed)
    tab.click("Find a child")

    var cells: List<Text> = ["Anne", "Blue"]
    cells.grow_by(5, "3:00–4:00")
    cells[at] = typed
    expect row_of(tab, cells[0]) == "{cells.join("|")}|"
  }
}
