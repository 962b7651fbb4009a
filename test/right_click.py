#!/usr/bin/env python3
"""In a trial, a right click leaves a firm mark alone, and ices an open edge in pencil.

It's a script because a page test can right-click only the middle of a board.
"""
import sys

sys.dont_write_bytecode = True
from chromium import SAVE, Tab, expect, open_browser

A, B = (1, 0.5), (2, 0.5)


def click_edge(tab, at, button):
    tab.click(tab.place_of("six", at), button)
    tab.settle()


def click_button(tab, label):
    tab.read(f"[...document.querySelectorAll('button')].find(it => it.innerText.trim() == '{label}').click()")
    tab.settle()


with open_browser() as browser:
    browser.start_afresh()
    tab = Tab(browser, None)
    tab.resize(1366, 768)
    tab.visit("tray")
    click_edge(tab, A, "left")
    click_button(tab, "Try")

    click_edge(tab, A, "right")
    expect((tab.mark_at("six", A), tab.text(".advice")),
           ("cut", "That mark is firm, so it can’t be changed until the trial ends."), "on a firm cut")
    click_edge(tab, B, "right")
    expect(tab.mark_at("six", B), "iced in pencil", "on an open edge")

    click_button(tab, "Take back")
    expect([tab.mark_at("six", at) for at in [A, B]], ["cut", "open"], "after Take back")
    marks = tab.read(f"JSON.parse({SAVE}).marks.tray")
    expect(marks.rstrip("."), "..|", "in the save")
