// Who is on a printout.
import test_tabs { css, open_tab }
import ../rules/fixtures { oak_and_maple }
import ./driving { listing, open_with, toggle_filter }

with test_tabs

test "a printout of a search says that it leaves children out" {
  set_time_limit(120s)
  tab = open_tab("/")
  tab.type("Find a child", "Ivy")
  tab.set_printing(true)
  expect tab.is_visible("Showing 1 of 34 children")
}

test "on screen and on paper, the list is either whole or says how much of it there is" {
  set_time_limit(120s)
  tab = open_tab("/")

  // Each room joins those that are already in the filter.
  for (search, room, listed) in [
    ("", "", 34), ("Ivy", "", 1), ("zzz", "", 0), ("a", "", 34), ("", "Acorn", 9), ("2:30", "", 2),
    ("", "Oak", 23), ("", "Maple", 34),
  ] {
    tab.type("Find a child", search)
    if not room.is_empty() { toggle_filter(tab, room) }
    notice = if listed == 34 { "" } else { "Showing {listed} of 34 children" }
    for is_printing in [true, false] {
      tab.set_printing(is_printing)
      expect listing(tab) == (listed, notice)
    }
  }
}

test "whatever is open when printing starts, the printout has everybody and nothing over them" {
  set_time_limit(240s)
  tab = open_with(oak_and_maple(List.filled(150, ("Kim", "Oak", "3-4")), [("Ann", "Oak", "3-6")]))
  for button in ["Add a child", "Paste staff", "Rooms and ratios", "Add a merger", "Sheet"] {
    tab.click(button)
    tab.set_printing(true)
    expect listing(tab) == (150, "") and tab.count(css(".staff .room-name")) == 1
    expect not tab.is_visible(css("dialog"))
    tab.set_printing(false)
    expect button == "Sheet" or tab.is_visible(css("dialog"))
    tab.press("escape")
  }
}
