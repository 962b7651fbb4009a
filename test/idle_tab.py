#!/usr/bin/env python3
"""Quick moves and flips all stay, while "Count my slips" keeps another tab busy."""
import sys
import time

sys.dont_write_bytecode = True
from chromium import SAVE, Tab, expect, open_browser

WEDDING_EDGE = (3, 1.5)
TRAY_A = (1, 0.5)


def tap_twice(browser, slowness, gap):
    browser.start_afresh()
    idle, tab = Tab(browser, "wedding"), Tab(browser, "wedding")
    for either in [idle, tab]:
        either.slow_down(slowness)
    edge = tab.place_of("three", WEDDING_EDGE)
    tab.press("s")
    tab.point_at(edge)
    tab.click(edge)
    time.sleep(gap)
    tab.click(edge)
    tab.settle()

    when = f"two taps {gap} s apart"
    expect(tab.mark_at("three", WEDDING_EDGE), "iced", when)
    expect(Tab(browser, "wedding").mark_at("three", WEDDING_EDGE), "iced", f"{when}, reopened")
    expect(tab.undo_all(), 2, when)


def flip_and_press(browser, slowness, gap, key, is_in_view):
    browser.start_afresh()
    idle = Tab(browser, "wedding")
    idle.click(idle.place_of("three", WEDDING_EDGE))
    idle.wait_until(f"{SAVE}?.includes('|')")
    tab = Tab(browser, "tray", newWindow=is_in_view)
    idle.wait_until(f"document.hidden != {int(is_in_view)}")
    for either in [idle, tab]:
        either.slow_down(slowness)
    tab.point_at(tab.place_of("three", TRAY_A))
    tab.press("s")
    time.sleep(gap)
    tab.press(key)
    tab.settle()

    is_on = tab.read(f"JSON.parse({SAVE}).counts_slips")
    expect((is_on, tab.mark_at("three", TRAY_A), tab.text(".slips"), tab.undo_all()),
           (True, "cut", "1 slip", 1) if key == "c" else (False, "open", "", 0),
           f"s and {key} {gap} s apart, with the other tab {'in view' if is_in_view else 'hidden'}")


with open_browser() as browser:
    for slowness, gap in [(1, 0.02), (1, 0.04), (1, 0.055), (4, 0.1), (4, 0.15)]:
        tap_twice(browser, slowness, gap)
    for slowness, gap in [(1, 0.03), (4, 0.1)]:
        for key in "cs":
            for is_in_view in [False, True]:
                flip_and_press(browser, slowness, gap, key, is_in_view)
