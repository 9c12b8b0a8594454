import test_tabs { css, open_tab, role }
import ../rules/fixtures { sheet_of }
import ./driving { open_with, row_of, statuses }

with test_tabs

test "children are added one after another, with the same hours" {
  set_time_limit(120s)
  tab = open_with(sheet_of([], []))
  tab.click("Add a child")
  tab.type(role(:field, "Name"), "Mia")
  tab.type(role(:field, "Age"), "6")
  tab.type("Usual room", "Blue")
  tab.type(role(:field, "Monday"), "3-4")
  tab.click("Use Monday's hours all week")
  tab.type(role(:field, "Thursday"), "")
  tab.click("Save and add another")
  tab.click("Save and add another")
  expect tab.is_visible("A name is needed.")
  tab.type(role(:field, "Name"), "Noah")
  tab.press("enter")

  expect tab.is_visible("Test · 2 children, 0 adults")
  expect row_of(tab, "Noah") == "Noah|6|Blue|3:00–4:00|3:00–4:00|3:00–4:00||3:00–4:00|"
  expect statuses(tab)[2..] == ["1 h short", "No children", "1 h short"]
}

test "an adult can't be given a second row, and a canceled form leaves nothing behind" {
  set_time_limit(120s)
  tab = open_with(sheet_of([], [("Ann", "Red", "3-5")]))
  tab.click("Add an adult")
  tab.type(role(:field, "Name"), "ann")
  tab.click("Save")
  expect tab.has_text(css("dialog .alert"), "already on the sheet")
  tab.click("Cancel")
  expect tab.is_disabled("Undo")
  tab.click("Add an adult")
  expect tab.value(role(:field, "Name")) == ""
}

test "removing an adult leaves the child who has the same id" {
  set_time_limit(120s)
  tab = open_with(sheet_of([(6, "Red", "3-5")], [("Ann", "Red", "3-5")]))
  tab.click("Edit or remove Ann")
  tab.click("Remove")
  expect statuses(tab)[0] == "2 h short"
}

test "a form can't overwrite what another tab has changed" {
  set_time_limit(120s)
  first = open_with(sheet_of([(6, "Red", "3-5")], []))
  second = open_tab("/")
  first.click("Edit or remove Kid 1")
  second.click("Edit or remove Kid 1")
  second.type(role(:field, "Monday"), "3-6")
  second.click("Save")
  expect statuses(second)[0] == "3 h short"
  expect first.is_disabled("Save") and first.is_disabled("Remove")
}

test "a row at the very bottom of the window opens with its shifts filled in" {
  set_time_limit(120s)
  tab = open_tab("/")
  tab.click("Edit or remove Dana")
  expect tab.value(role(:field, "Monday")) == "3:15–5:30, Acorn 4:45–5:00"
}
