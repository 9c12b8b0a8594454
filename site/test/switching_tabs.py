#!/usr/bin/env -S python3 -B
"""Looks at another tab in the middle of a cell. A page test's tab never really loses the focus."""
from chromium import Browser, Tab, sheet_of

with Browser() as browser:
    other, tab = Tab(browser), Tab(browser)
    tab.open_sheet(sheet_of(1, 1))
    for cell, begun, rest, whole in [
        (".children td[data-label=Monday]", "3-5", ":45", "3:00–5:45"),
        (".staff td[data-label=Name]", "Ann", "ie", "Annie"),
    ]:
        text = f"document.querySelector('{cell}').textContent"
        before = tab.run(text)
        tab.click(cell)
        tab.type(begun)
        other.call("Page.bringToFront")
        tab.wait_for("!document.hasFocus()")
        assert other.run(text) == before, other.run(text)
        tab.call("Page.bringToFront")
        tab.wait_for("document.hasFocus()")
        tab.type(rest + "\r")
        assert tab.run(text) == whole, tab.run(text)
        tab.click("button[aria-label=Undo]")
        assert tab.run(text) == before, tab.run(text)
