// "Served unaided", and the help that stands in its way.
import test_tabs { BrowserTab, css, open_blank_tab, open_tab }
import ./bakery/menu { house_dish }
import ./bakery/orders { Order, fill }
import ./play/progress { Progress }
import ./testing/cakes { label_of, visit_cake }
import ./testing/old_saves
import ./testing/player {
  click_switch, has_trial, own_cuts, pencil_cuts, press_all, slips, solve_by_hand, solve_by_hints,
  tap,
}
import ./testing/saves { save_text, store_save, store_save_text }
import ./testing/waits { wait_for_bake, wait_for_other_tabs, wait_for_table }

with test_tabs

const parties = ["three", "four", "six"]

fn announcement(tab: BrowserTab) -> Text { tab.texts(css(".kicker")).join("") }

// Solves a house cake by hand, and returns what's announced.
fn serve(tab: BrowserTab, id: Str) -> Text {
  solve_by_hand(tab, house_dish(id) else panic("it should be a house cake"))
  announcement(tab)
}

test "a cake that's solved in a trial is served unaided, and stays so when that's taken back" {
  set_time_limit(2m)
  tab = open_tab("/?cake=cupcake")
  tab.click("Try")
  expect serve(tab, "cupcake") == "Cupcake is served unaided"
  tab.click("Cakes")
  expect tab.is_visible("1 of 12 served")
  tab.click("Close")

  // The answer has 24 cuts, and the last is undone.
  tab.press("ctrl+z")
  expect has_trial(tab) and parties.all(party => own_cuts(tab, party) == "")
  expect parties.sum(party => pencil_cuts(tab, party).bytes.count(letter => letter == 'M')) == 23
  tab.click("Take back")
  expect tab.is_disabled("Clear") and label_of(tab, "cupcake") == "Gentle · Served unaided"
}

test "help lasts until the cake is cut again, and a later solve by hints takes nothing away" {
  set_time_limit(3m)
  tab = open_tab("/?cake=tray")
  for button in ["Hint", "Do it", "Undo"] { tab.click(button) }
  tab.reload()
  expect serve(tab, "tray") == "Tea Tray is served" and label_of(tab, "tray") == "Gentle · Served"
  for button in ["Cut it again", "Undo"] { tab.click(button) }
  wait_for_table()
  expect announcement(tab) == "Tea Tray is served" and label_of(tab, "tray") == "Gentle · Served"

  tab.click("Cut it again")
  expect serve(tab, "tray") == "Tea Tray is served unaided"
  tab.reload()
  wait_for_table()
  expect announcement(tab) == "Tea Tray is served unaided"
  tab.click("Cut it again")
  solve_by_hints(tab)
  expect announcement(tab) == "Tea Tray is served"
  expect label_of(tab, "tray") == "Gentle · Served unaided"
}

// Each begins with one wrong cut, and ends with none. "clear" is the button.
test "only a press of Clear forgets a Hint, a Check or a count of slips" {
  set_time_limit(3m)
  (presses, is_unaided) = each(
    ("m ctrl+z", false),
    ("t h b c", false),
    ("ctrl+z h ctrl+shift+z ctrl+z", false),
    ("m clear", true),
    ("m clear ctrl+z ctrl+z", false),
    ("m clear ctrl+z ctrl+shift+z", false),
    ("clear h ctrl+z ctrl+z", false),
    ("ctrl+z m", true),  // There's nothing to check, so the key does nothing.
    ("s s ctrl+z", false),
    ("s clear s", true),
    ("s clear ctrl+z s ctrl+z", false),
    ("clear s ctrl+z ctrl+shift+z s", false),
    ("ctrl+z s s", true),  // There's nothing to count.
  )
  tab = open_tab("/?cake=cupcake")
  press_all(tab, "3 right c")
  for press in presses.split(' ') {
    if press == "clear" { tab.click("Clear") } else { tab.press(press) }
  }

  expect serve(tab, "cupcake").ends_with("unaided") == is_unaided
}

test "Clear takes a hint off the board along with the help" {
  tab = open_tab("/?cake=forest")
  tab.click("Hint")

  // This is one of the hint's two marks, so Clear goes back to the marks that it was given for.
  tap(tab, "six", (5.5, 2.0))
  expect tab.count(css(".sketch")) == 1
  tab.click("Clear")
  expect tab.count(css(".sketch")) == 0
}

test "help in one tab counts in another, and leaves its Undo alone" {
  set_time_limit(2m)
  (first, second) = (open_tab("/?cake=cupcake"), open_tab("/?cake=cupcake"))
  press_all(first, "3 right c")
  second.press(each("h", "m"))
  first.click("Undo")
  expect serve(first, "cupcake") == "Cupcake is served"
  expect label_of(second, "cupcake") == "Gentle · Served"
}

test "help that a tab never heard of counts too" {
  set_time_limit(2m)
  tab = open_tab("/?cake=cupcake")
  var save = Progress {}
  save.helped["cupcake"] = true
  store_save(tab, save, is_heard: false)
  expect serve(tab, "cupcake") == "Cupcake is served"
}

test "a press of Hint or S in a tab that missed the solve doesn't spoil it" {
  set_time_limit(2m)
  tab = open_tab("/?cake=cupcake")
  expect serve(tab, "cupcake") == "Cupcake is served unaided"
  frozen = open_tab("/?cake=cupcake", browser: "another")
  is_hint = each(true, false)
  if not is_hint { press_all(frozen, "3 right c") }
  store_save_text(frozen, save_text(tab), is_heard: false)
  if is_hint { frozen.click("Hint") } else { frozen.press("s") }
  wait_for_table()
  expect announcement(frozen) == "Cupcake is served unaided"
}

test "the lesson is never served unaided" {
  set_time_limit(2m)
  tab = open_tab("/")
  press_all(tab, "3 right c")
  tab.click("Clear")
  expect serve(tab, "loaf") == "Little Loaf is served"
    and label_of(tab, "loaf") == "Lesson · Served"
}

test "a cake that was started before trials is plain Served" {
  set_time_limit(3m)
  tab = open_blank_tab()
  store_save_text(tab, old_saves.wedding_before_trials)
  tab.visit("/?cake=wedding")
  expect serve(tab, "wedding") == "Wedding Cake is served"
  expect label_of(tab, "wedding") == "Devious · Served"
}

test "a fresh cake that's served unaided is listed among the served ones" {
  set_time_limit(2m)
  tab = open_blank_tab()
  var save = Progress { served: ["gentle-2"] }
  save.marks["tricky-3"] = "|"
  store_save(tab, save)
  visit_cake(tab, "gentle-7")
  solve_by_hand(tab, fill(Order { level: :gentle, seed: 7 }))
  tab.click("Cakes")
  expect tab.texts(css(".fresh-cakes small"))
    == ["Tricky · Started", "Gentle · Served unaided", "Gentle · Served"]
}

test "a cake that's solved under a count of No slips is plain Served" {
  set_time_limit(2m)
  tab = open_tab("/?cake=cupcake")
  click_switch(tab)
  expect serve(tab, "cupcake") == "Cupcake is served"
    and label_of(tab, "cupcake") == "Gentle · Served"
}

test "a cake that's solved all in pencil shows no count, and a later count takes nothing away" {
  set_time_limit(2m)
  tab = open_tab("/?cake=cupcake")
  press_all(tab, "s t")
  expect serve(tab, "cupcake") == "Cupcake is served unaided"
  tab.click("Cut it again")
  press_all(tab, "3 right c")
  expect slips(tab) == "1 slip" and label_of(tab, "cupcake") == "Gentle · Served unaided"
}

test "a count is help on a cake that's only opened, or is in another tab, and on no other" {
  set_time_limit(3m)
  tab = open_tab("/?cake=cupcake")
  press_all(tab, "3 right c")
  tab.visit("/?cake=tray")
  way = each("opened", "another tab", "unseen")
  other = open_tab(if way == "another tab" { "/?cake=cupcake" } else { "/?cake=loaf" })
  press_all(tab, "3 right c s")
  if way == "opened" { other.visit("/?cake=cupcake") }
  expect (slips(other) == "1 slip") == (way != "unseen")
  other.close()
  tab.press("s")

  tab.visit("/?cake=cupcake")
  press_all(tab, "3 right c")
  expect serve(tab, "cupcake").ends_with("unaided") == (way == "unseen")
}

test "turning the switch on while a cake bakes is no help with the one before" {
  set_time_limit(2m)
  tab = open_tab("/?cake=cupcake")
  press_all(tab, "3 right c")
  for button in ["Cakes", "Bake a gentle cake"] { tab.click(button) }
  tab.press("s")
  expect tab.is_visible("Your cake is in the oven…")
  wait_for_bake()
  tab.press("s")
  tab.visit("/?cake=cupcake")
  press_all(tab, "3 right c")
  expect serve(tab, "cupcake") == "Cupcake is served unaided"
}

// Cuts A for six, which is right, and opens the lesson in a second tab.
fn open_tray_and_lesson(is_hidden: Bool) -> (BrowserTab, BrowserTab) {
  tab = open_tab("/?cake=tray")
  press_all(tab, "6 right c")
  if is_hidden { tab.hide() }
  (tab, open_tab("/?cake=loaf"))
}

test "turning the switch on and off elsewhere is help in a window that's in view, not a hidden tab" {
  set_time_limit(3m)
  is_hidden = each(true, false)
  (tab, lesson) = open_tray_and_lesson(is_hidden)
  lesson.press("s")
  wait_for_other_tabs()
  lesson.press("s")
  tab.show()
  expect serve(tab, "tray")
    == if is_hidden { "Tea Tray is served unaided" } else { "Tea Tray is served" }
}

test "a tab that comes into view with the switch on shows its count, which is help" {
  set_time_limit(3m)
  (tab, lesson) = open_tray_and_lesson(true)
  lesson.press("s")
  tab.show()
  expect slips(tab) == "No slips"
  tab.press("s")
  tab.reload()
  expect serve(tab, "tray") == "Tea Tray is served" and label_of(tab, "tray") == "Gentle · Served"
}
