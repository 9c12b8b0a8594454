import test_tabs { css, open_tab }
import ./views/driving { paste_rows }

with test_tabs

test "a first visit shows how each day of the sample week stands" {
  set_time_limit(120s)
  tab = open_tab("/")
  expect tab.texts(css(".day-status"))
    == ["16 min short", "Covered", "Covered", "30 min short", "Covered"]
}

test "a large program is counted in full" {
  set_time_limit(120s)
  tab = open_tab("/")
  rows = List.filled_by(
    300,
    i => "Kid {i}\t9\t{["Acorn", "Maple", "Oak"][i % 3]}{"\t3-5:{(i % 60).zero_pad(2)}".repeat(5)}",
  )
  paste_rows(tab, :children, rows.join("\n"))
  expect tab.texts(css(".need")) == ["Needs 18, has 2", "Needs 14, has 1", "Needs 10, has 2"]
}

test "clicking and typing at random breaks nothing" {
  set_time_limit(5m)
  open_tab("/").run_random_steps(80)
}
