import test_tabs { BrowserTab, css, open_tab }

with test_tabs

const untouched = "Sample week · 34 children, 6 adults"
const emptied = "My program · 0 children, 0 adults"

fn subtitle(tab: BrowserTab) -> Text { tab.texts(css("main > header hgroup p"))[0] }

fn start_own_sheet(tab: BrowserTab) {
  tab.click("Start your own")
  tab.click("Empty the sheet")
  expect tab.value("Title") == "My program"
  tab.click("Cancel")
}

fn open_copy(tab: BrowserTab, text: Str) {
  tab.add_file("copy.json", "application/json", text.bytes)
  tab.click("Sheet")
  tab.click("Open a copy…")
  tab.type("Choose a file", "copy.json")
}

test "emptying the sheet asks first, can be undone and redone, and is saved" {
  set_time_limit(120s)
  tab = open_tab("/")
  tab.click("Start your own")
  tab.click("Cancel")
  expect subtitle(tab) == untouched and tab.is_disabled("Undo")
  start_own_sheet(tab)
  expect tab.texts(css(".day-status")).all(status => status == "No children")
  expect tab.is_visible("Your week will show here")
  tab.press("ctrl+z")
  expect subtitle(tab) == untouched
  tab.click("Redo")
  tab.reload()
  expect subtitle(tab) == emptied
}

test "a change in another tab shows here, and can't be undone from here" {
  set_time_limit(120s)
  (first, second) = (open_tab("/"), open_tab("/"))
  start_own_sheet(first)
  expect subtitle(second) == emptied
  second.click("Sheet")
  second.click("Load the sample…")
  second.click("Replace it")
  expect subtitle(first) == untouched and first.is_disabled("Undo")
}

test "a downloaded copy opens again" {
  set_time_limit(120s)
  tab = open_tab("/")
  before = tab.texts(css(".day"))
  tab.click("Sheet")
  tab.click("Download a copy")
  start_own_sheet(tab)
  open_copy(tab, tab.downloads()[0].text())
  expect subtitle(tab) == untouched and tab.texts(css(".day")) == before
}

test "a file that breaks a rule of the sheet is refused" {
  set_time_limit(120s)
  damages = [
    ("Jonah", "rosa"),
    (`"room":3`, `"room":9`),
    (`"per_adult":6`, `"per_adult":60`),
    (`"to":1080`, `"to":1`),
    ("[", ""),
  ]
  tab = open_tab("/")
  start_own_sheet(tab)
  for (good, bad) in damages {
    open_copy(tab, json.encode(sample_sheet()).replace(good, bad))
    expect tab.has_text(css("dialog .alert"), "isn't a ratio sheet")
    tab.click("Cancel")
    expect subtitle(tab) == emptied
  }
}

test "a saved sheet that can't be read is owned up to" {
  set_time_limit(120s)
  tab = open_tab("/")
  tab.store(:unsent, "sheet", "damaged")
  expect tab.has_text(css(".alert"), "couldn't be read")
}
