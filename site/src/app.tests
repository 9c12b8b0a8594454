import test_tabs { css, open_tab }

with test_tabs

test "a first visit shows how each day of the sample week stands" {
  set_time_limit(120s)
  tab = open_tab("/")
  expect tab.texts(css(".day-status"))
    == ["16 min short", "Covered", "Covered", "30 min short", "Covered"]
}

test "the page fits a phone, and a sheet of paper" {
  set_time_limit(120s)
  tab = open_tab("/")
  tab.resize(360, 740)
  expect not tab.overflows_horizontally(css("html"))
  tab.resize(720, 1000)
  tab.set_printing(true)
  expect not tab.overflows_horizontally(css("html"))
  expect tab.has_text(css(".ratios"), "1:6 under 5, 1:8 from 5, 1:12 from 8.")
}

test "a large program is counted in full" {
  set_time_limit(120s)
  tab = open_tab("/")
  rows = List.filled_by(
    300,
    i => "Kid {i}\t9\t{["Acorn", "Maple", "Oak"][i % 3]}{"\t3-5:{(i % 60).zero_pad(2)}".repeat(5)}",
  )
  tab.click("Paste children")
  tab.paste("Rows", rows.join("\n"))
  tab.click("Add these")
  expect tab.texts(css(".need")) == ["Needs 18, has 2", "Needs 14, has 1", "Needs 10, has 2"]
}

test "clicking and typing at random breaks nothing" {
  set_time_limit(5m)
  open_tab("/").run_random_steps(80)
}
