// Try, Keep and Take back. Most of these play the Tea Tray.
import test_tabs { BrowserTab, css, open_tab }
import ./testing/cakes { choose_cake, label_of }
import ./testing/player {
  advice, carried_cuts, drag, footer, has_trial, hold, icing, own_cuts, pencil_cuts, point,
  press_all, spoken, stitches, tap,
}
import ./testing/tray { a, c, d, line_a, line_c, line_d }
import ./testing/waits { wait_for_other_tabs }

with test_tabs

const stitches_on_a = "M100 20M100 80"
const stitches_on_c = "M120 100M180 100"

fn all_stitches(tab: BrowserTab) -> List<Text> {
  ["three", "four", "six"].map(party => stitches(tab, party))
}

fn expect_d_firm_and_a_in_pencil(tab: BrowserTab) {
  expect has_trial(tab) and own_cuts(tab, "four") == line_d and pencil_cuts(tab, "four") == ""
  expect own_cuts(tab, "three") == "" and pencil_cuts(tab, "three") == line_a
  expect all_stitches(tab) == ["", stitches_on_a, stitches_on_a]
}

test "a trial's marks are in pencil, through a reload, until they're taken back or kept" {
  tab = open_tab("/?cake=tray")
  icing_of_the_0s = icing(tab, "six")
  tap(tab, "four", d)
  tab.click("Try")
  tap(tab, "three", a)
  expect_d_firm_and_a_in_pencil(tab)
  tap(tab, "four", d)
  expect advice(tab) == "That mark is firm, so it can’t be changed until the trial ends."
  expect_d_firm_and_a_in_pencil(tab)
  tab.reload()
  expect_d_firm_and_a_in_pencil(tab)

  tab.click("Take back")
  expect not has_trial(tab) and own_cuts(tab, "four") == line_d
  expect own_cuts(tab, "three") + pencil_cuts(tab, "three") == ""
  expect icing(tab, "six") == icing_of_the_0s
  tab.click("Undo")
  expect_d_firm_and_a_in_pencil(tab)
  tab.click("Keep")
  expect own_cuts(tab, "three") == line_a and pencil_cuts(tab, "three") == ""
  expect icing(tab, "six") == "M26 26H174V74H26Z{icing_of_the_0s}"
  expect all_stitches(tab) == ["", "", ""]
}

test "what the firm marks carry by themselves is firm, and the rest is in pencil" {
  tab = open_tab("/?cake=tray")
  cuts_of_the_3s = carried_cuts(tab, "six")
  tap(tab, "four", c)
  tab.click("Try")
  tap(tab, "six", c)
  expect all_stitches(tab) == [stitches_on_c, "", ""]
  tab.click("Clear")
  expect not has_trial(tab) and tab.is_disabled("Clear")

  for _ in 0..2 { tap(tab, "three", c) }
  tab.click("Try")
  expect all_stitches(tab) == ["", "", ""]
  expect carried_cuts(tab, "three") == cuts_of_the_3s
  for party in ["four", "six"] { expect carried_cuts(tab, party) == line_c + cuts_of_the_3s }

  for _ in 0..3 { tab.click("Undo") }
  tab.click("Try")
  for _ in 0..2 { tap(tab, "three", c) }
  expect tab.attribute(css("#board-six .cuts.pencil.carried"), "d") == line_c
  expect carried_cuts(tab, "six") == cuts_of_the_3s
}

test "a key on a firm mark gets a remark, and a stroke passes over it" {
  tab = open_tab("/?cake=tray")
  tap(tab, "four", d)
  tab.click("Try")
  point(tab, "four", d)
  tab.press(each("c", "i"))
  expect advice(tab).starts_with("That mark is firm") and own_cuts(tab, "four") == line_d
  drag(tab, "four", [(0.5, 1.5), (2.5, 1.5)])
  expect own_cuts(tab, "four") == line_d and stitches(tab, "four") == "M200 120M200 180"
}

test "the cursor's words say which marks are in pencil" {
  tab = open_tab("/?cake=tray")
  press_all(tab, "3 right right right c t")
  expect spoken(tab) == ["Edge right of row 1, column 2: no number, cut."]
  press_all(tab, "left left")
  expect spoken(tab) == ["Edge right of row 1, column 1: number 1, open."]
  press_all(tab, "c")
  expect spoken(tab) == ["Edge right of row 1, column 1: number 1, cut in pencil."]
  press_all(tab, "4")
  expect spoken(tab) == ["Edge right of row 1, column 1: number 1, iced in pencil."]
}

test "pencil marks raise warnings and finish pieces" {
  tab = open_tab("/?cake=cupcake")
  tab.click("Try")
  drag(tab, "six", [(1.5, 0.5), (2.5, 0.5)])
  tab.click("Finish a piece for six")
  expect footer(tab, "six") == "1 of 6 pieces finished"
  expect pencil_cuts(tab, "six") == "M100 100h100M200 100h100" and own_cuts(tab, "six") == ""
  drag(tab, "six", [(0.5, 2.5), (2.5, 2.5)])
  expect footer(tab, "six").starts_with("Too big")
}

test "every plan says that a trial is on, even while the advice is about something else" {
  tab = open_tab("/?cake=tray")
  expect tab.count(css(".trial-tag")) == 0
  press_all(tab, "t h")
  expect tab.texts(css(".trial-tag")) == List.filled(3, Text("Trial in pencil"))
}

test "Try, Keep and Take back each have a key, and are one step for Undo and Redo" {
  tab = open_tab("/?cake=tray")
  press_all(tab, "k b")
  expect not has_trial(tab) and tab.is_disabled("Undo")
  press_all(tab, "t t 3 right c")
  expect has_trial(tab) and advice(tab).starts_with("A trial is on")
  (key, cuts_left) = each(("k", "M100 0v100"), ("b", ""))
  tab.press(key)
  expect not has_trial(tab) and own_cuts(tab, "three") == cuts_left
  tab.click("Undo")
  expect has_trial(tab) and pencil_cuts(tab, "three") == "M100 0v100"
  for _ in 0..2 { tab.click("Undo") }
  expect not has_trial(tab) and tab.is_disabled("Undo")
  tab.click("Redo")
  expect has_trial(tab) and pencil_cuts(tab, "three") == ""
  for _ in 0..2 { tab.click("Redo") }
  expect not has_trial(tab) and own_cuts(tab, "three") == cuts_left and tab.is_disabled("Redo")
}

test "an empty trial survives a reload and a visit to another cake, and Clear ends it" {
  tab = open_tab("/?cake=tray")
  tab.click("Try")
  tab.reload()
  expect has_trial(tab)
  expect label_of(tab, "tray") == "Gentle"
  choose_cake(tab, "forest")
  expect not has_trial(tab)
  tab.back()
  expect has_trial(tab)
  tab.click("Clear")
  expect not has_trial(tab) and tab.is_disabled("Clear")
}

test "the keyboard keeps its place on a trial's buttons" {
  tab = open_tab("/?cake=tray")
  tab.press_in("Try", "enter")
  expect tab.is_focused("Keep")
  tab.press_in(each("Keep", "Take back"), "enter")
  expect tab.is_focused("Try")
}

test "a stroke that's under way when the trial is taken back leaves nothing behind" {
  tab = open_tab("/?cake=tray")
  tab.click("Try")
  hold(tab, "three", [(2.0, 0.0), (2.0, 1.0)])
  expect pencil_cuts(tab, "three") == "M200 0v100"
  tab.press("b")
  tab.pointer_up()
  expect own_cuts(tab, "three") == "" and not has_trial(tab)
}

test "two tabs that both press Try share one trial" {
  (first, second) = (open_tab("/?cake=tray"), open_tab("/?cake=tray"))
  press_all(first, "3 right c t right right c")
  press_all(second, "t")
  wait_for_other_tabs()
  expect own_cuts(second, "three") == "M100 0v100" and pencil_cuts(second, "three") == "M200 0v100"
  second.click("Take back")
  wait_for_other_tabs()
  expect not has_trial(first) and own_cuts(first, "three") == "M100 0v100"
}

test "the lesson has no Try" {
  tab = open_tab("/")
  tab.press("t")
  expect not tab.is_visible("Try") and not tab.is_visible("Keep") and tab.is_disabled("Undo")
}
