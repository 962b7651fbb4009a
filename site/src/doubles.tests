// Double clicks and double taps on something that the first half takes away.
import random
import test_tabs { BoundingBox, BrowserTab, css, wait }
import ./testing/cakes { cake_name, entry_for, label_of }
import ./testing/player {
  advice, own_cuts, plans_on_show, point, press_all, solve_by_hints, spoken, tap,
}
import ./testing/saves { save_text, store_save_text }
import ./testing/screens { Pointer, Screen, open_in, small_phone }
import ./testing/tray { a, line_a }
import ./testing/waits { wait_for_double_to_lapse, wait_for_layout, wait_for_table }

with test_tabs

const monitor = Screen { width: 1920, height: 1000 }
const short_laptop = Screen { width: 1366, height: 650 }

// The middle of its entry in Cakes, which has an edge of the Tea Tray behind it.
const tray_on_a_monitor = (886.0, 417.0)

// Presses whatever is at this point of the window.
fn press_at(tab: BrowserTab, pointer: Pointer, at: (F64, F64)) {
  layer = css(if tab.count(css("dialog")) > 0 { "dialog" } else { "body" })
  box = tab.bounding_box(layer)
  if pointer == :finger {
    tab.finger_down(layer, at.0 - box.x, at.1 - box.y)
    tab.finger_up()
  } else {
    tab.point_at(layer, at.0 - box.x, at.1 - box.y)
    tab.pointer_down()
    tab.pointer_up()
  }
}

fn press_twice(tab: BrowserTab, pointer: Pointer, at: (F64, F64), gap: Duration) {
  press_at(tab, pointer, at)
  wait(gap)
  press_at(tab, pointer, at)
}

fn middle(box: BoundingBox) -> (F64, F64) { (box.x + box.width / 2.0, box.y + box.height / 2.0) }

test "a double click on the Tea Tray or on Close leaves it blank, and one on an edge ices it" {
  set_time_limit(2m)
  gap = each(80ms, 150ms, 300ms, 450ms)
  tab = open_in(monitor, "loaf")
  tab.click("Cakes")
  press_twice(tab, :mouse, tray_on_a_monitor, gap)
  expect cake_name(tab) == "Tea Tray"
  expect tab.is_disabled("Clear") and tab.is_disabled("Undo")
  expect label_of(tab, "tray") == "Gentle"
  tab.click("Cakes")
  press_twice(tab, :mouse, middle(tab.bounding_box("Close")), gap)
  expect tab.is_disabled("Clear") and tab.is_disabled("Undo")

  wait_for_double_to_lapse()
  for _ in 0..2 { tap(tab, "three", a) }
  expect spoken(tab).join("").ends_with("iced.")
  tab.click("Undo")
  expect own_cuts(tab, "three") == line_a
  tab.click("Undo")
  expect tab.is_disabled("Undo")
}

test "a third click does nothing either, and one that comes a second later counts" {
  set_time_limit(2m)
  tab = open_in(monitor, "loaf")
  tab.click("Cakes")
  press_twice(tab, :mouse, tray_on_a_monitor, 150ms)
  wait(150ms)
  press_at(tab, :mouse, tray_on_a_monitor)
  expect cake_name(tab) == "Tea Tray" and tab.is_disabled("Clear") and tab.is_disabled("Undo")
  wait_for_double_to_lapse()
  press_at(tab, :mouse, tray_on_a_monitor)
  expect ["three", "four", "six"].map(party => own_cuts(tab, party)) == ["", "M200 300v100", ""]
}

test "a double tap on the Tea Tray opens it blank" {
  tab = open_in(Screen { width: 390, height: 844 }, "loaf", :finger)
  tab.click("Cakes")
  press_twice(tab, :finger, middle(tab.bounding_box(css(entry_for("tray")))), each(80ms, 450ms))
  expect cake_name(tab) == "Tea Tray"
  expect tab.is_disabled("Clear") and tab.is_disabled("Undo")
}

test "a double click on a solved cake leaves it solved" {
  set_time_limit(2m)
  tab = open_in(short_laptop, "tray")
  solve_by_hints(tab)
  save = save_text(tab)
  for button in ["Next cake", "Cakes"] { tab.click(button) }
  press_twice(tab, :mouse, (609.0, 242.0), 150ms)
  wait_for_table()
  expect tab.is_visible("Tea Tray is served") and save_text(tab) == save
}

// All that a press can change, and a pointer that only passes over can't.
fn state_of(tab: BrowserTab) -> List<Text> {
  [tab.address(), save_text(tab), advice(tab)]
    + plans_on_show(tab)
    + tab.texts(css("h2, button:enabled"))
}

const devices: List<(Screen, Pointer)> = [
  (short_laptop, :mouse),
  (Screen { width: 960, height: 520 }, :mouse),
  (small_phone, :finger),
  (Screen { width: 640, height: 360 }, :finger),
]

// The second half comes up to half a second later, and a hand may have moved a little by then.
fn expect_second_half_to_do_nothing(
  tab: BrowserTab,
  pointer: Pointer,
  at: (F64, F64),
  edit rng: random.Rng,
) {
  wait(Duration.from_ms(20 + rng.below(481)))
  after_one = state_of(tab)
  press_at(tab, pointer, (at.0 + rng.float() * 30.0 - 15.0, at.1 + rng.float() * 30.0 - 15.0))
  expect state_of(tab) == after_one
}

test "wherever a press closes a dialog, a double does just what a single one does" {
  set_time_limit(5m)
  (screen, pointer) = each(devices)
  tab = open_in(screen, "tray", pointer)
  press_all(tab, "3 right c")
  var rng = random.new(screen.width), doubles = 0
  while doubles < 16 {
    wait_for_double_to_lapse()
    tab.click(if rng.below(3) == 0 { "How to play" } else { "Cakes" })
    wait_for_layout()
    at = if doubles % 4 == 0 {
      middle(tab.bounding_box("Close"))
    } else {
      (F64(16 + rng.below(screen.width - 32)), F64(16 + rng.below(screen.height - 32)))
    }

    press_at(tab, pointer, at)
    if tab.count(css("dialog")) > 0 {
      tab.press("escape")
    } else {
      expect_second_half_to_do_nothing(tab, pointer, at, edit rng)
      doubles += 1
    }

    if not tab.address().ends_with("tray") { tab.back() }
  }
}

test "a double on a button that leaves the table does just what a single one does" {
  set_time_limit(5m)
  (screen, pointer) = each(devices)
  tab = open_in(screen, "cupcake", pointer)
  solve_by_hints(tab)
  solved = save_text(tab)
  var rng = random.new(screen.width)
  for button in ["Next cake", "Cut it again"] {
    for share in [0.2, 0.5, 0.8] {
      store_save_text(tab, solved)
      tab.visit("/?cake=cupcake")
      wait_for_table()
      tab.focus(button)
      box = tab.bounding_box(button)
      at = (box.x + share * box.width, box.y + box.height / 2.0)
      press_at(tab, pointer, at)
      expect not tab.is_visible(button)
      expect_second_half_to_do_nothing(tab, pointer, at, edit rng)
    }
  }
}

test "a press counts once it's too late or too far away to be half of a double" {
  set_time_limit(2m)
  (gap, shift, is_double) = each((740ms, 38.0, true), (760ms, 0.0, false), (80ms, 42.0, false))
  tab = open_in(monitor, "tray")
  point(tab, "four", (2.0, 3.5))
  edge = middle(tab.bounding_box(css("#board-four .pointed-edge")))
  tab.click("Cakes")
  press_at(tab, :mouse, (edge.0 - shift, edge.1))
  expect tab.count(css("dialog")) == 0
  wait(gap)
  press_at(tab, :mouse, edge)
  expect tab.is_disabled("Undo") == is_double
}

test "a key works straight after a double, and both halves count in a dialog that stays" {
  tab = open_in(monitor, "tray")
  tab.click("How to play")
  press_twice(tab, :mouse, middle(tab.bounding_box("Count my slips")), 80ms)
  expect not tab.is_checked("Count my slips")
  press_twice(tab, :mouse, middle(tab.bounding_box("Close")), 80ms)
  expect tab.is_focused("How to play")
  tab.press("enter")
  expect tab.is_visible("Count my slips")
}
