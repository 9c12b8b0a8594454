// Pasting into a grid's cells, and the grid's own line of news about it.
import test_tabs { css }
import ../rules/fixtures { small_program }
import ./driving { cell_of, open_with, statuses, type_in }

with test_tabs

test "a paste is kept whole or not at all, and is one step to undo" {
  set_time_limit(120s)
  tab = open_with(small_program())
  tab.click(cell_of("Kid 1", "Tuesday"))
  tab.paste(css(":focus"), "3-4\nsoon")
  expect statuses(tab)[1] == "No children"
  tab.paste(css(":focus"), "3-4\n4-4:30")
  expect statuses(tab)[1] == "1 h 30 min short"
  tab.press("ctrl+z")
  expect statuses(tab)[1] == "No children"
}

test "a pasted break that's refused isn't reported as a change" {
  set_time_limit(120s)
  tab = open_with(small_program())
  tab.click(cell_of("Ann", "Monday"))
  tab.paste(css(":focus"), "3-5, brake 4-4:15")
  expect statuses(tab)[0] == "Covered" and not tab.is_visible("Changed 1 cell")
  tab.paste(css(":focus"), "3-5, break 4-4:15")
  expect statuses(tab)[0] == "15 min short" and tab.is_visible("Changed 1 cell")
}

test "the grid reports a change just when the sheet has changed, and its other news still shows" {
  set_time_limit(120s)
  tab = open_with(small_program())
  tab.click(cell_of("Kid 1", "Name"))
  for pasted in ["Bo", "99", "Blue", "soon", "3-4"] {
    for is_pasting in [true, false] {
      before = tab.stored(:unsent, "sheet")
      if is_pasting { tab.paste(css(":focus"), pasted) } else { tab.press("delete") }
      expect tab.is_visible("Changed 1 cell") == (tab.stored(:unsent, "sheet") != before)
    }

    tab.press("ctrl+c")
    expect tab.is_visible("Copied 1 cell")
    tab.press("right")
  }

  for age in ["99", "x"] { type_in(tab, "Bo", "Age", "{age}\n") }

  expect tab.is_visible("Age: This isn't in the right format.")
}
