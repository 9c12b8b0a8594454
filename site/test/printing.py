#!/usr/bin/env -S python3 -B
"""Prints large sheets. A page test can switch to print styles, but can't see a real print begin."""
from chromium import Browser, Tab, sheet_of

# The browser prints what the page holds once its listeners have run, and this one is the last.
WATCH = """addEventListener('beforeprint', () => {
  const texts = selector => [...document.querySelectorAll(selector)].map(it => it.textContent)
  window.printed ??= [texts('.roster td[data-label=Name]'), texts('.showing')]
})"""


def names(word, first, last):
    return [f"{word} {n}" for n in range(first, last + 1)]


def check(children, adults, room, start, listed, showing):
    with Browser() as browser:
        tab = Tab(browser)
        tab.open_sheet(sheet_of(children, adults))
        if room:
            tab.click("button[aria-label^='Filter by Room']")
            tab.click("label:has([type=checkbox])", room)
            tab.click("h1")
        tab.run(WATCH)
        start(tab)
        printed, lines = tab.wait_for("window.printed")
        wanted = listed + names("Adult", 1, adults)
        assert printed == wanted, f"{start.__name__}: {len(printed)} people of {len(wanted)}"
        assert lines == showing, lines


def from_menu(tab):
    tab.choose("Print")


def from_browser(tab):
    tab.call("Page.printToPDF")


check(150, 3, None, from_menu, names("Kid", 1, 150), [])
check(150, 3, "Oak", from_menu, names("Kid", 11, 150), ["Showing 140 of 150 children"])
for start in [from_menu, from_browser]:
    check(400, 130, None, start, names("Kid", 1, 400), [])
