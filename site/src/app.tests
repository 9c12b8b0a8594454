import test_tabs { css, open_tab }

with test_tabs

test "a first visit shows how each day of the sample week stands" {
  tab = open_tab("/")
  expect tab.texts(css(".day-status"))
    == ["16 min short", "Covered", "Covered", "30 min short", "Covered"]
}
