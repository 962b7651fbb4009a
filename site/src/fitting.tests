// A hint can be read while looking at the squares that it speaks of, even in a small window.
import test_tabs { BoundingBox, BrowserTab, css, role, wait }
import ./bakery/menu { menu }
import ./bakery/orders { Order, fill }
import ./play/progress { Progress }
import ./rules/party { Party }
import ./rules/sheet { Sheet }
import ./solver/solve { deduce }
import ./testing/cakes { visit_cake }
import ./testing/old_saves
import ./testing/player {
  advice, drag, footer, has_trial, own_cuts, press_all, slips, solve_by_hints, tap,
}
import ./testing/saves { save_of, store_save, store_save_text }
import ./testing/screens {
  Pointer, Screen, grown, is_inside, laptop, open_in, phone_on_its_side, resize, small_phone,
  tablet,
}
import ./testing/waits { wait_for_double_to_lapse }

with test_tabs

// Phones, tablets, and laptops that are zoomed in. Several are the smallest of their layout.
const every_screen = [
  small_phone,
  phone_on_its_side,
  Screen { width: 640, height: 360 },
  Screen { width: 360, height: 799 },
  Screen { width: 360, height: 800 },
  tablet,
  Screen { width: 900, height: 639 },
  Screen { width: 960, height: 520 },
  Screen { width: 960, height: 640 },
  Screen { width: 1024, height: 704 },
  Screen { width: 1216, height: 640 },
  laptop,
]

const smallest_square = 36.0

// Neighbors may overlap by this much, since their edges are rounded.
const shared_pixels = 0.5

const boards = ".board svg"
const first_board = ".party-card:first-child {boards}"

const essentials = "{boards}, .share, .party-card footer, .advice, .advice p, .shapes svg, button, .trial-tag, .slips"

// A square is 100 units of the board's drawing.
fn square_width(tab: BrowserTab) -> F64 {
  frame = tab.attribute(css(first_board), "viewBox") else panic("a board should have a frame")
  units = frame.split(' ').list()[2].to_float() else panic("its width should be a number")
  100.0 * tab.bounding_box(css(first_board)).width / units
}

fn expect_in_view(tab: BrowserTab, screen: Screen, boards_at_first: [BoundingBox]) {
  expect tab.bounding_boxes(css(essentials)).filter(box => not is_inside(box, screen)) == []
  expect tab.bounding_boxes(css(boards)) == boards_at_first
}

test "on a small phone, every hint is in view with the board, which stays still" {
  set_time_limit(5m)
  screen = each(small_phone, phone_on_its_side)
  tab = open_in(screen, each("loaf", "battenberg", "wreath", "wedding"), :finger)
  expect tab.count(role(:tab)) == 3 and tab.count(css(".share")) == 1
  expect square_width(tab) >= smallest_square
  boards_at_first = tab.bounding_boxes(css(boards))
  expect_in_view(tab, screen, boards_at_first)
  while tab.is_enabled(css(".hint-button")) {
    tab.press("h")
    expect_in_view(tab, screen, boards_at_first)
  }
}

test "on a small phone, an older save's cake can be tried, checked and finished, all in view" {
  set_time_limit(5m)
  screen = each(small_phone, phone_on_its_side)
  tab = open_in(screen, "tray", :finger)
  store_save_text(tab, old_saves.wedding_before_trials)
  tab.visit("/?cake=wedding")
  tab.click("For four")
  expect own_cuts(tab, "four") == "M500 0v100" and not has_trial(tab)
  expect square_width(tab) >= smallest_square
  boards_at_first = tab.bounding_boxes(css(boards))
  expect_in_view(tab, screen, boards_at_first)
  for button in ["Try", "Check"] {
    tab.click(button)
    expect_in_view(tab, screen, boards_at_first)
  }

  expect advice(tab) == "No mistakes so far. Pencil marks aren’t checked."
  while tab.is_enabled(css(".hint-button")) {
    tab.press("h")
    expect_in_view(tab, screen, boards_at_first)
  }

  expect not has_trial(tab)
}

test "on a small phone, the count of slips is in view through a whole game" {
  set_time_limit(5m)
  screen = each(small_phone, phone_on_its_side)
  tab = open_in(screen, "wedding", :finger)
  boards_at_first = tab.bounding_boxes(css(boards))
  tab.click("How to play")
  expect is_inside(tab.bounding_box(css(".setting")), screen)
  for control in ["Count my slips", "Close"] { tab.click(control) }
  press_all(tab, "h h")
  while tab.is_enabled(css(".hint-button")) {
    expect tab.is_visible("No slips")
    expect_in_view(tab, screen, boards_at_first)
    tab.press("h")
  }

  expect slips(tab) == ""
}

// Nothing covers the words, and they stay on their paper.
fn expect_words_to_be_clear(tab: BrowserTab) {
  paper = tab.bounding_box(css(".coach"))
  others = tab.bounding_boxes(css(".party-card, .masthead, button"))
  for words in tab.bounding_boxes(css(".advice p, .advice li, .shapes svg")) {
    expect not others.any(other => other.overlaps(words))
    expect words.y + words.height <= paper.y + paper.height
    expect words.x + words.width <= paper.x + paper.width
  }
}

const all_that_a_hint_says = ["they all agree here", "Cut along", "Drag through", "will carry"]

// The first two are the tallest and the widest cakes, and start with the longest hint that there
// is. The third starts with one that has many pictures.
test "in any window, the longest hint is in view with the board, which stays still" {
  set_time_limit(5m)
  (cake, phrases) = each(
    ("devious-38", all_that_a_hint_says.list()),
    ("devious-23", all_that_a_hint_says.list()),
    ("devious-32", ["only 6 fair pieces"].list()),
  )
  tab = open_in(small_phone, cake, each(Pointer.all))
  for screen in every_screen {
    resize(tab, screen)

    // Three of the widest cake, side by side, need a window of about 1,000 pixels for that.
    expect screen.width == 960 or square_width(tab) >= smallest_square
    boards_at_first = tab.bounding_boxes(css(boards))
    tab.press("h")
    expect phrases.all(phrase => advice(tab).contains(phrase))
    expect_in_view(tab, screen, boards_at_first)
    expect_words_to_be_clear(tab)
    press_all(tab, "h ctrl+z")
    expect_in_view(tab, screen, boards_at_first)
    expect_words_to_be_clear(tab)
  }
}

// Each button has its own place, which holds all of its label.
fn expect_buttons_to_be_clear(tab: BrowserTab) {
  buttons = tab.bounding_boxes(css(".tools button"))
  for at, button in buttons {
    expect button.width >= 36.0
    expect not buttons[..at].any(other => other.overlaps(grown(button, -shared_pixels)))
  }

  for label in tab.bounding_boxes(css(".tools span")) {
    expect buttons.count(button => button.overlaps(label)) == 1
  }
}

test "in any window, a trial's buttons and words are in view, and nothing moves for them" {
  set_time_limit(5m)
  tab = open_in(small_phone, each("devious-38", "devious-23"), each(Pointer.all))
  for screen in every_screen {
    resize(tab, screen)
    boards_at_first = tab.bounding_boxes(css(boards))
    buttons_at_first = tab.bounding_boxes(css(".tools > button"))

    // These show the longest hint in a trial, then Check's answer, and then take it all back.
    for keys in ["t", "h", "h k t m", "b", "ctrl+z ctrl+z ctrl+z ctrl+z ctrl+z"] {
      press_all(tab, keys)
      expect_in_view(tab, screen, boards_at_first)
      expect_words_to_be_clear(tab)
      expect_buttons_to_be_clear(tab)
      expect tab.bounding_boxes(css(".tools > button")) == buttons_at_first
      if not has_trial(tab) { continue }
      covered = tab.bounding_boxes(css(".board .top, .party-card h2, .share"))
      for tag in tab.bounding_boxes(css(".trial-tag")) {
        expect not covered.any(other => other.overlaps(tag))
      }
    }

    expect tab.is_disabled("Clear")
  }
}

// No cake has a longer name. Cutting every edge makes many slips, and the longest kind of warning.
test "in any window, the count of slips has its own place, and the board doesn't move for it" {
  set_time_limit(5m)
  dish = fill(Order { level: :devious, seed: 999_999 })
  tab = open_in(small_phone, dish.id, each(Pointer.all))
  var sheet = Sheet(dish.cake())
  for edge in 0..sheet.marks.size {
    for party in Party.all { sheet.put(party, edge, :cut) }
  }

  store_save(tab, save_of(dish, sheet, is_helped: true))
  tab.press("h")
  for screen in every_screen {
    resize(tab, screen)
    tab.click("How to play")
    (switch, dialog) = (tab.bounding_box(css(".setting")), tab.bounding_box(css("dialog")))
    expect is_inside(switch, screen) and switch.y + switch.height <= dialog.y + dialog.height
    tab.click("Close")
    wait_for_double_to_lapse()

    boards_at_first = tab.bounding_boxes(css(boards))
    buttons_at_first = tab.bounding_boxes(css("button"))
    tab.press("s")
    expect slips(tab).size >= "10 slips".size and tab.has_text(css("main"), "Cut off:")
    expect_in_view(tab, screen, boards_at_first)
    expect tab.bounding_boxes(css("button")) == buttons_at_first
    count = grown(tab.bounding_box(css(".slips span")), -shared_pixels)
    others = tab.bounding_boxes(css("{boards}, .complaint, .coach, h1, .dish, button"))
    expect not others.any(other => other.overlaps(count))
    expect screen.width < 960 or not tab.overflows_horizontally(css("h1"))
    tab.press("s")
  }
}

test "in any window, the lesson's opening, a remark and a warning are in view with the board" {
  set_time_limit(5m)
  tab = open_in(small_phone, "loaf", each(Pointer.all))
  for screen in every_screen {
    resize(tab, screen)
    wait(9s)
    expect square_width(tab) >= smallest_square
    boards_at_first = tab.bounding_boxes(css(boards))
    expect_in_view(tab, screen, boards_at_first)
    opening = tab.bounding_box(css(".premise"))
    expect is_inside(opening, screen) and opening.y + opening.height <= boards_at_first[0].y

    drag(tab, "six", [(3.0, 0.0), (3.0, 1.0), (4.0, 1.0)])
    tap(tab, "six", (1.5, 2.0))
    expect footer(tab, "six").starts_with("Cut off:") and advice(tab).starts_with("A 3 means")
    expect_in_view(tab, screen, boards_at_first)
    expect_words_to_be_clear(tab)
    tab.press("ctrl+z")
  }
}

test "Cakes opens with the bake buttons in view, beside whichever cake is open" {
  set_time_limit(5m)
  screen = each(small_phone, phone_on_its_side, Screen { width: 640, height: 360 })
  tab = open_in(screen, "loaf", :finger)
  if each(false, true) {
    store_save(tab, Progress { served: ["gentle-1", "gentle-2", "gentle-3", "gentle-7"] })
  }

  for id in menu.map(dish => dish.id) + [Text("gentle-7")] {
    visit_cake(tab, id)
    tab.click("Cakes")
    dialog = tab.bounding_box(css("dialog"))
    buttons = tab.bounding_boxes(css(".fresh button"))
    expect buttons.size == 3 and is_inside(dialog, screen)
    for box in tab.bounding_boxes(css(".fresh button, a[aria-current] strong")) {
      expect dialog.y <= box.y and box.y + box.height <= dialog.y + dialog.height
    }

    if tab.count(css("a[aria-current]")) == 0 { continue }
    name = tab.bounding_box(css("a[aria-current] strong"))
    expect not tab.bounding_box(css(".fresh")).overlaps(name)
  }
}

const phones = [
  Screen { width: 640, height: 360 },
  phone_on_its_side,
  Screen { width: 844, height: 390 },
  small_phone,
]

// A click would scroll to its tab, so the parties are left to come by themselves.
fn expect_serving_in_view(tab: BrowserTab, screen: Screen) {
  parts = ".tea-table, .diner, .kicker, [role=tab], .bill footer button"
  expect tab.count(css(parts)) == 7 + tab.count(css(".guest-list li"))
  expect tab.bounding_boxes(css(parts)).filter(box => not is_inside(box, screen)) == []
}

test "on a phone, each party's table is in view with the way onward" {
  set_time_limit(5m)
  screen = phones[each(0..phones.size)]
  tab = open_in(screen, "tray", :finger)
  tab.set_reduced_motion(true)
  solve_by_hints(tab)
  for party in ["three", "four", "six"] {
    expect tab.is_visible(role(:img, "A table for {party}"))
      and tab.is_visible("Tea Tray is served")
    expect_serving_in_view(tab, screen)
    wait(5200ms)
  }
}

// Each is whole, and inside the dialog, and neither of the dialog's ends covers the open cake.
fn expect_cakes_in_view(tab: BrowserTab, screen: Screen) {
  dialog = tab.bounding_box(css("dialog"))
  parts = tab.bounding_boxes(css("dialog button, a[aria-current]"))
  expect parts.size == 5 and is_inside(dialog, screen)
  expect parts.filter(box => box.y < dialog.y or box.y + box.height > dialog.y + dialog.height)
    == []
  entry = tab.bounding_box(css("a[aria-current]"))
  expect not tab.bounding_boxes(css("dialog header, .fresh")).any(end => end.overlaps(entry))
}

test "on a phone, Cakes opens with Close, the Wedding Cake and the bake buttons in view" {
  set_time_limit(2m)
  screen = phones[each(0..phones.size)]
  tab = open_in(screen, "wedding", :finger)
  tab.click("Cakes")
  expect_cakes_in_view(tab, screen)
}

// No cake has a longer name, and "unaided" makes its line as long as it gets.
test "in any window, each party's table is in view with the way onward" {
  set_time_limit(5m)
  dish = fill(Order { level: :devious, seed: 999_999 })
  tab = open_in(small_phone, "loaf", each(Pointer.all))
  tab.set_reduced_motion(true)
  tab.set_frame_rate(4)
  store_save(tab, save_of(dish, deduce(dish.cake(), dish.level.effort), is_helped: false))
  for screen in every_screen {
    resize(tab, screen)
    tab.visit("/?cake={dish.id}")
    wait(2s)
    for _ in 0..3 {
      expect tab.is_visible("Fresh Bake 999999 is served unaided")
      expect_serving_in_view(tab, screen)
      wait(5200ms)
    }
  }
}

test "in any window, Cakes opens with Close, whichever cake is open and the bake buttons in view" {
  set_time_limit(5m)
  tab = open_in(small_phone, "loaf", each(Pointer.all))
  fresh = List.filled_by(30, at => "gentle-{at + 1}")
  served = menu.map(dish => dish.id) + fresh
  store_save(tab, Progress { served, served_unaided: served })
  for id in ["loaf", menu[5].id, "wedding", "gentle-1", "gentle-30"] {
    visit_cake(tab, id)
    for screen in every_screen {
      resize(tab, screen)
      tab.click("Cakes")
      expect_cakes_in_view(tab, screen)
      tab.press("escape")
    }
  }
}
