import test_tabs { BrowserTab, css, open_tab, wait }
import ./testing/player { advice, has_trial, own_cuts, pencil_cuts, press_all, tap }
import ./testing/saves { save_of, store_save }
import ./testing/tray { a, b, c, d, line_b, tea_tray, tray_with_four_slips }

with test_tabs

fn check(tab: BrowserTab) -> Text {
  tab.click("Check")
  advice(tab)
}

test "Check counts the player's own firm marks that are wrong, and isn't a step for Undo" {
  tab = open_tab("/?cake=tray")
  expect tab.is_disabled("Check")
  tap(tab, "four", d)
  expect check(tab) == "No mistakes so far."

  // The icing that this carries to six is wrong too, but it isn't the player's own.
  tap(tab, "three", a)
  expect check(tab) == "1 of your marks is wrong."
  for _ in 0..2 { tap(tab, "six", c) }
  expect check(tab) == "2 of your marks are wrong."
  tab.click("Try")
  tap(tab, "six", b)
  expect check(tab) == "2 of your marks are wrong. Pencil marks aren’t checked."
  tab.click("Keep")
  expect not advice(tab).contains("wrong")
  expect check(tab) == "3 of your marks are wrong."
  expect own_cuts(tab, "six") == line_b and tab.count(css(".sketch")) == 0
  tab.click("Undo")
  expect has_trial(tab) and pencil_cuts(tab, "six") == line_b
}

test "with only pencil marks, there's nothing to check" {
  tab = open_tab("/?cake=tray")
  press_all(tab, "t 3 right c m")
  expect tab.is_disabled("Check") and advice(tab).starts_with("A trial is on")
  press_all(tab, "k m")
  expect advice(tab) == "1 of your marks is wrong."
}

test "Check puts a hint away, and its answer stays for as long after each press" {
  tab = open_tab("/?cake=tray")
  press_all(tab, "3 right c h")
  expect tab.count(css(".sketch")) == 1
  for _ in 0..2 {
    tab.press("m")
    wait(6s)
    expect advice(tab) == "1 of your marks is wrong." and tab.count(css(".sketch")) == 0
  }
}

test "a tab that missed another's save checks the marks that were saved" {
  tab = open_tab("/?cake=tray")
  press_all(tab, "6 right c")
  store_save(tab, save_of(tea_tray, tray_with_four_slips(), is_helped: true), is_heard: false)
  expect check(tab) == "4 of your marks are wrong."
}

test "the lesson has no Check" {
  tab = open_tab("/")
  press_all(tab, "3 right c m")
  expect not tab.is_visible("Check") and advice(tab).starts_with("Party of")
}
