import test_tabs { BrowserTab, css, open_tab }
import ../rules/fixtures { acorn_joins_maple, kept_on_monday, oak_and_maple, three_rooms }
import ./driving { open_with, row_of, statuses }

with test_tabs

// The row's first part is the child, so Monday is its second.
fn answers_shown(tab: BrowserTab) -> List<Text> {
  List.filled_by(5, i => tab.texts(css(".trial-day:nth-child({i + 2}) .answer p")).join(". "))
}

test "each day says whether it has a place, and why not" {
  set_time_limit(120s)
  tab = open_tab("/")
  expect answers_shown(tab) == [
    "No place. Too few adults 4:29–4:45",
    "Has a place",
    "No place. Too few adults 4:30–4:45",
    "No place. Too few adults 4:30–4:45",
    "Has a place",
  ]

  tab.type("Waiting child's age", "9")
  tab.type("Waiting child's room", "Oak")
  tab.type("Every day", "3:30-4")
  tab.type("Trial hours on Thursday", "")
  tab.type("Trial hours on Friday", "3-")
  full = "No place. Full 3:30–3:45. Would fit in Acorn or Maple"
  expect answers_shown(tab)
    == [full, "Has a place", full, "Not this day.", "Type hours like 3-5:30."]
  expect tab.is_enabled("Enroll for Tue") and tab.is_disabled("Undo")

  tab.type("Waiting child's age", "")
  expect answers_shown(tab)[1] == "Type an age, up to 21." and tab.is_disabled("Enroll")
}

test "early or late hours get no answer until they say am or pm" {
  set_time_limit(120s)
  tab = open_with(oak_and_maple([], [("Ann", "Oak", "3-8|3-8|3-8")]))
  tab.type("Every day", "6:30-8")
  tab.type("Trial hours on Tuesday", "6:30-8am")
  tab.type("Trial hours on Wednesday", "6:30-8pm")
  expect answers_shown(tab)[..3] == [
    "“6:30-8” could be morning or evening. Add am or pm.",
    "No place. Too few adults 6:30am–8:00am",
    "Has a place",
  ]
  expect tab.is_enabled("Enroll for Wed")
}

test "enrolling takes a name, happens once, and only on the days that have a place" {
  set_time_limit(120s)
  tab = open_tab("/")
  before = statuses(tab)
  tab.click("Enroll for Tue, Fri")
  expect tab.is_focused("Waiting child's name")
  tab.type("Waiting child's name", "Juno")
  tab.double_click(css(".trial header button"))
  expect tab.is_visible("Sample week · 35 children, 6 adults") and statuses(tab) == before
  tab.type("Find a child", "Juno")
  expect row_of(tab, "Juno") == "Juno|4|Acorn||3:00–5:00|||3:00–5:00|"
}

test "a merger that's only previewed doesn't change the answers" {
  set_time_limit(120s)
  tab = open_tab("/")
  before = answers_shown(tab)
  tab.click("Preview Acorn joins Oak at 4:40")
  expect answers_shown(tab) == before
}

test "a waiting child moves with her room" {
  set_time_limit(120s)
  tab = open_with(kept_on_monday([acorn_joins_maple]))
  tab.type("Every day", "5-6")
  expect answers_shown(tab) == List<Text>.filled(5, "Has a place")
  tab.type("Every day", "4:30-6")
  expect answers_shown(tab) == ["No place. Full 4:30–5:00"] + List<Text>.filled(4, "Has a place")
  tab.type("Waiting child's name", "Juno")
  tab.click("Enroll for Tue, Wed, Thu, Fri")
  tab.type("Find a child", "Juno")
  expect row_of(tab, "Juno") == "Juno|4|Acorn||4:30–6:00|4:30–6:00|4:30–6:00|4:30–6:00|"
}

test "a waiting child can be tried from 6:30 in the morning to the afternoon" {
  set_time_limit(120s)
  tab = open_with(three_rooms())
  tab.type("Every day", "6:30-2pm")
  expect answers_shown(tab)[0] == "No place. Too few adults 6:30am–2:00pm"
}
