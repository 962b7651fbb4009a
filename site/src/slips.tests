// The switch "Count my slips", and the count that it shows.
import test_tabs { css, open_blank_tab, open_tab, wait }
import ./play/progress { Progress }
import ./testing/cakes { choose_cake, label_of, visit_cake }
import ./testing/old_saves
import ./testing/player {
  advice, click_switch, has_trial, hold, is_switched_on, own_cuts, press_all, slips, solve_by_hints,
  tap,
}
import ./testing/saves { save_of, saved_progress, store_save, store_save_text }
import ./testing/tray { a, b, c, d, line_a, tea_tray, tray_with_four_slips }
import ./testing/waits { wait_for_other_tabs }

with test_tabs

test "the switch starts off, and is one setting for all cakes, visits and tabs" {
  tab = open_blank_tab()
  if each(false, true) { store_save_text(tab, old_saves.wedding_before_trials) }
  tab.visit("/?cake=wedding")
  other = open_tab("/")
  expect not is_switched_on(tab)
  click_switch(tab)
  tab.reload()
  expect is_switched_on(tab) and is_switched_on(other)

  tab.click("How to play")
  other.press("s")
  expect not tab.is_checked("Count my slips")
}

test "S works while a cake is being served or baked" {
  tab = open_tab("/")
  solve_by_hints(tab)
  tab.press("s")
  expect tab.is_visible("Little Loaf is served") and is_switched_on(tab)
  for button in ["Cakes", "Bake a gentle cake"] { tab.click(button) }
  tab.press("s")
  expect tab.is_visible("Your cake is in the oven…") and not is_switched_on(tab)
}

test "flipping the switch leaves the marks, Undo and Redo alone, in every tab" {
  (tab, other) = (open_tab("/?cake=tray"), open_tab("/?cake=tray"))
  press_all(tab, "3 right c right right c ctrl+z s")
  other.press("s")
  expect own_cuts(tab, "three") == line_a and tab.is_enabled("Redo")
  tab.click("Undo")
  expect own_cuts(tab, "three") == "" and tab.is_disabled("Undo")
}

test "flipping the switch neither starts a fresh cake nor moves one in Cakes" {
  set_time_limit(2m)
  tab = open_blank_tab()
  for id in ["gentle-4", "gentle-8"] {
    visit_cake(tab, id)
    press_all(tab, "3 right c right right c down c")
  }

  for id in ["gentle-4", "gentle-7"] {
    visit_cake(tab, id)
    press_all(tab, "s s s")
  }

  tab.click("Cakes")
  expect tab.texts(css(".fresh-cakes strong")) == ["Fresh Bake 8", "Fresh Bake 4"]
}

test "the count comes and goes with the switch, and doesn't fade" {
  tab = open_tab("/?cake=tray")
  tap(tab, "three", a)
  expect slips(tab) == "" and not is_switched_on(tab)
  click_switch(tab)
  expect slips(tab) == "1 slip"
  wait(10s)
  expect tab.is_visible("1 slip")
  tab.press("s")
  expect slips(tab) == ""
  tab.click("Undo")
  expect own_cuts(tab, "three") == "" and not is_switched_on(tab)
}

test "the count follows each change to the marks" {
  tab = open_tab("/?cake=tray")
  tab.press("s")
  expect slips(tab) == ""
  expect label_of(tab, "tray") == "Gentle"

  tap(tab, "four", d)
  expect slips(tab) == "No slips"
  tap(tab, "three", a)
  expect slips(tab) == "1 slip"
  for _ in 0..2 { tap(tab, "six", c) }
  expect slips(tab) == "2 slips"

  // The first tap cut C, which is right.
  tab.click("Undo")
  expect slips(tab) == "1 slip"
  tab.click("Redo")
  expect slips(tab) == "2 slips"
  tap(tab, "three", a)
  expect slips(tab) == "1 slip"
  tab.click("Clear")
  expect slips(tab) == ""
}

test "pencil marks are counted only once they're kept" {
  tab = open_tab("/?cake=tray")
  tab.press("s")
  tab.click("Try")
  tap(tab, "six", b)
  expect slips(tab) == ""
  tab.click("Keep")
  expect slips(tab) == "1 slip"
  tab.click("Try")
  tap(tab, "three", d)
  expect slips(tab) == "1 slip"
  tab.click("Check")
  expect advice(tab) == "1 of your marks is wrong. Pencil marks aren’t checked."
  expect tab.is_visible("1 slip")
  tab.click("Keep")
  expect slips(tab) == "2 slips"
  tab.click("Undo")
  expect slips(tab) == "1 slip" and has_trial(tab)
  tab.click("Take back")
  expect slips(tab) == "1 slip"
}

test "the count is for the cake on show, after a reload and in another tab" {
  tab = open_tab("/?cake=tray")
  tab.press("s")
  tap(tab, "three", a)
  tap(tab, "six", b)
  tab.reload()
  expect is_switched_on(tab) and slips(tab) == "2 slips"
  for id in ["loaf", "cupcake"] {
    choose_cake(tab, id)
    expect slips(tab) == ""
    tab.back()
    expect slips(tab) == "2 slips"
  }

  other = open_tab("/?cake=tray")
  expect slips(other) == "2 slips"
  for _ in 0..2 { tap(other, "six", b) }
  expect slips(tab) == "1 slip" and slips(other) == "1 slip"
  other.press("s")
  expect slips(tab) == "" and slips(other) == ""
}

test "a stroke counts when it's let go" {
  tab = open_tab("/?cake=tray")
  tab.press("s")
  tap(tab, "four", d)
  hold(tab, "six", [(2.0, 0.0), (2.0, 1.0)])
  expect own_cuts(tab, "six") != "" and slips(tab) == "No slips"
  tab.pointer_up()
  expect slips(tab) == "1 slip"
}

test "there's no count in the lesson, on a solved cake or while another bakes" {
  set_time_limit(2m)
  tab = open_tab("/")
  press_all(tab, "s 3 right c")
  expect tab.is_enabled("Clear") and slips(tab) == ""
  tab.visit("/?cake=cupcake")
  solve_by_hints(tab)
  expect slips(tab) == ""
  tab.press("ctrl+z")
  expect slips(tab) == "No slips"
  for button in ["Cakes", "Bake a gentle cake"] { tab.click(button) }
  expect tab.is_visible("Your cake is in the oven…") and slips(tab) == ""
}

test "a screen reader has one place to hear the count, which is there before it comes" {
  tab = open_tab("/?cake=tray")
  tab.resize(each(360, 1300), 800)
  region = css("[aria-live=polite].slips")
  expect tab.count(region) == 1
  press_all(tab, "s 3 right c h")
  expect tab.texts(region) == ["1 slip"] and advice(tab).contains("This cut is a mistake.")
}

test "a remark stays when the count comes, and a hint stays when it goes" {
  tab = open_tab("/?cake=tray")
  press_all(tab, "3 right c 4 c s")
  expect slips(tab) == "1 slip" and advice(tab).starts_with("You cut this 1")
  press_all(tab, "h s")
  expect slips(tab) == "" and advice(tab).contains("This cut is a mistake.")
}

test "a tab that missed another's save counts the marks that were saved, and loses none" {
  tab = open_tab("/?cake=tray")
  press_all(tab, "6 right c")
  is_away = each(false, true)
  if is_away {
    choose_cake(tab, "cupcake")
    tab.press("s")
  }

  save = Progress {
    ..save_of(tea_tray, tray_with_four_slips(), is_helped: false),
    counts_slips: is_away,
  }

  store_save(tab, save, is_heard: false)
  if is_away { tab.back() } else { tab.press("s") }
  expect slips(tab) == "4 slips"
  tab.reload()
  expect slips(tab) == "4 slips"
}

test "the count works when nothing more can be saved" {
  tab = open_tab("/?cake=tray")
  tab.set_storage_full(true)
  press_all(tab, "s 3 right c right right c")
  expect slips(tab) == "2 slips"
}

test "when one flip shows a count in several tabs, each cake is helped and keeps its marks" {
  ids = ["cupcake", "tray", "forest"]
  tabs = ids.map(id => open_tab("/?cake={id}"))
  for tab in tabs { press_all(tab, "3 right c") }
  tabs[0].press("s")
  wait_for_other_tabs()
  expect tabs.all(tab => slips(tab) != "" and own_cuts(tab, "three") != "")

  // The help outlasts the page, and joins the save with each cake's next move.
  tabs[0].press("s")
  for tab in tabs {
    tab.reload()
    press_all(tab, "3 right c")
  }

  expect ids.all(id => saved_progress(tabs[0]).helped.get(id) == true)
}
