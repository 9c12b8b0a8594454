import test_tabs { css }
import ../rules/fixtures { sheet_of }
import ./driving { open_with, paste_rows, row_of, statuses }

with test_tabs

test "a program can be pasted in from a spreadsheet" {
  set_time_limit(120s)
  tab = open_with(sheet_of([], []))
  paste_rows(
    tab,
    :children,
    "Name\tAge\tRoom\nMia\t4\tred\t3-5\t\t\t\t3-4\n\nNoah\t9\tRed\t3-5:20\n",
  )
  paste_rows(tab, :staff, "Ann\tRed\t3-5, break 4-4:05\t\t\t\t3-4")
  expect row_of(tab, "Mia") == "Mia|4|Red|3:00–5:00||||3:00–4:00|"
  expect statuses(tab)[0] == "25 min short" and statuses(tab)[4] == "Covered"
}

test "one bad row is named, and nothing is added" {
  set_time_limit(120s)
  tab = open_with(sheet_of([], []))
  paste_rows(tab, :children, "Mia\t4\tRed\t3-5\nNoah\t9\tGym\t3-5")
  expect tab.texts(css("dialog .alert")) == ["Row 2: There's no room called “Gym”."]
  tab.type("Rows", "Mia\t4\tRed\t\t\t\t\t\t3-5")
  tab.click("Add these")
  expect tab.texts(css("dialog .alert")) == ["Row 1: There's a column after Friday."]
  tab.click("Cancel")
  expect tab.is_visible("Test · 0 children, 0 adults")
}
