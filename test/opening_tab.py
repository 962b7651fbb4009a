#!/usr/bin/env python3
"""Marks all stay while a cake opens in the background, and the last one opened is remembered."""
import sys
import time

sys.dont_write_bytecode = True
from chromium import Tab, expect, open_browser

# None of these edges of the Tea Tray has a number.
EDGES = [(party, at) for party in ["three", "four"] for at in [(2, 0.5), (1, 1.5), (0.5, 1), (0.5, 2)]]


def mark_while_opening(browser, gap):
    browser.start_afresh()
    tab = Tab(browser, "tray")
    places = [tab.place_of(*edge) for edge in EDGES]
    idle = Tab(browser, None, background=True)
    idle.slow_down(4)
    idle.begin_visit("wedding")
    for place in places:
        tab.click(place)
        time.sleep(gap)
    idle.wait_until("document.querySelector('.board')")
    tab.settle()

    when = f"eight marks {gap} s apart"
    expect([tab.mark_at(*edge) for edge in EDGES], ["cut"] * 8, when)
    expect(tab.undo_all(), 8, when)

    tab.visit("cupcake")
    tab.settle()
    for either in [tab, idle]:
        either.close()
    expect(Tab(browser, "").text(".dish strong"), "Cupcake", "with no cake named")


with open_browser() as browser:
    for gap in [0.4, 0.15, 0.1, 0.07, 0.05]:
        mark_while_opening(browser, gap)
