// The switch "Count my slips", and the count that it shows.
import test_tabs { css, open_blank_tab, open_tab, wait }
import ./player {
  click_switch, is_switched_on, old_wedding_save, own_cuts, press_all, solve_by_hints,
}
import ./tray { line_a }

with test_tabs

test "the switch starts off, and is one setting for all cakes, visits and tabs" {
  tab = open_blank_tab()
  if each(false, true) { tab.store(:local, "cake-progress", old_wedding_save) }
  tab.visit("/?cake=wedding")
  other = open_tab("/")
  expect not is_switched_on(tab)
  click_switch(tab)
  tab.reload()
  expect is_switched_on(tab) and is_switched_on(other)

  tab.click("How to play")
  other.press("s")
  expect not tab.is_checked("Count my slips")
}

test "S works while a cake is being served or baked" {
  tab = open_tab("/")
  solve_by_hints(tab)
  tab.press("s")
  expect tab.is_visible("Little Loaf is served") and is_switched_on(tab)
  for button in ["Cakes", "Bake a gentle cake"] { tab.click(button) }
  tab.press("s")
  expect tab.is_visible("Your cake is in the oven…") and not is_switched_on(tab)
}

test "flipping the switch leaves the marks, Undo and Redo alone, in every tab" {
  (tab, other) = (open_tab("/?cake=tray"), open_tab("/?cake=tray"))
  press_all(tab, "3 right c right right c ctrl+z s")
  other.press("s")
  expect own_cuts(tab, "three") == line_a and tab.is_enabled("Redo")
  tab.click("Undo")
  expect own_cuts(tab, "three") == "" and tab.is_disabled("Undo")
}

test "flipping the switch neither starts a fresh cake nor moves one in Cakes" {
  set_time_limit(2m)
  tab = open_blank_tab()
  for id in ["gentle-4", "gentle-8"] {
    tab.visit("/?cake={id}")
    wait(1s)
    press_all(tab, "3 right c right right c down c")
  }

  for id in ["gentle-4", "gentle-7"] {
    tab.visit("/?cake={id}")
    wait(1s)
    press_all(tab, "s s s")
  }

  tab.click("Cakes")
  expect tab.texts(css(".fresh-cakes strong")) == ["Fresh Bake 8", "Fresh Bake 4"]
}
