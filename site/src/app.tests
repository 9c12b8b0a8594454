import test_tabs { css, open_tab }

with test_tabs

test "a first visit shows how each day of the sample week stands" {
  tab = open_tab("/")
  expect tab.texts(css(".day-status"))
    == ["16 min short", "Covered", "Covered", "30 min short", "Covered"]
}

test "the page fits a phone, and a sheet of paper" {
  tab = open_tab("/")
  tab.resize(360, 740)
  expect not tab.overflows_horizontally(css("html"))
  tab.resize(720, 1000)
  tab.set_printing(true)
  expect not tab.overflows_horizontally(css("html"))
  expect tab.has_text(css(".ratios"), "1:6 under 5, 1:8 from 5, 1:12 from 8.")
}
