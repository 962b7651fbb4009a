// Try, Keep and Take back. Most of these play the Tea Tray.
import test_tabs { css, open_tab, wait }
import ./player { advice, has_trial, hold, own_cuts, press_all }

with test_tabs

test "Try, Keep and Take back each have a key, and are one step for Undo and Redo" {
  tab = open_tab("/?cake=tray")
  press_all(tab, "k b")
  expect not has_trial(tab) and tab.is_disabled("Undo")
  press_all(tab, "t t 3 right c")
  expect has_trial(tab) and advice(tab).starts_with("A trial is on")
  (key, cuts_left) = each(("k", "M100 0v100"), ("b", ""))
  tab.press(key)
  expect not has_trial(tab) and own_cuts(tab, "three") == cuts_left
  tab.click("Undo")
  expect has_trial(tab) and own_cuts(tab, "three") == "M100 0v100"
  for _ in 0..2 { tab.click("Undo") }
  expect not has_trial(tab) and tab.is_disabled("Undo")
  tab.click("Redo")
  expect has_trial(tab) and own_cuts(tab, "three") == ""
  for _ in 0..2 { tab.click("Redo") }
  expect not has_trial(tab) and own_cuts(tab, "three") == cuts_left and tab.is_disabled("Redo")
}

test "an empty trial survives a reload and a visit to another cake, and Clear ends it" {
  tab = open_tab("/?cake=tray")
  tab.click("Try")
  tab.reload()
  expect has_trial(tab)
  tab.click("Cakes")
  expect tab.texts(css("a[href$=tray] small")) == ["Gentle"]
  tab.click(css("a[href$=forest]"))
  expect not has_trial(tab)
  tab.back()
  expect has_trial(tab)
  tab.click("Clear")
  expect not has_trial(tab) and tab.is_disabled("Clear")
}

test "the keyboard keeps its place on a trial's buttons" {
  tab = open_tab("/?cake=tray")
  tab.press_in("Try", "enter")
  expect tab.is_focused("Keep")
  tab.press_in(each("Keep", "Take back"), "enter")
  expect tab.is_focused("Try")
}

test "a stroke that's under way when the trial is taken back leaves nothing behind" {
  tab = open_tab("/?cake=tray")
  tab.click("Try")
  hold(tab, "three", [(2.0, 0.0), (2.0, 1.0)])
  expect own_cuts(tab, "three") == "M200 0v100"
  tab.press("b")
  tab.pointer_up()
  expect own_cuts(tab, "three") == "" and not has_trial(tab)
}

test "two tabs that both press Try share one trial" {
  (first, second) = (open_tab("/?cake=tray"), open_tab("/?cake=tray"))
  press_all(first, "3 right c t right right c")
  press_all(second, "t")
  wait(1s)
  expect has_trial(second) and own_cuts(second, "three") == "M100 0v100M200 0v100"
  second.click("Take back")
  wait(1s)
  expect not has_trial(first) and own_cuts(first, "three") == "M100 0v100"
}

test "the lesson has no Try" {
  tab = open_tab("/")
  tab.press("t")
  expect not tab.is_visible("Try") and not tab.is_visible("Keep") and tab.is_disabled("Undo")
}
