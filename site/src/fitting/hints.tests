// A hint or a remark can be read while looking at the squares that it speaks of.
import test_tabs { css, role, wait }
import ../testing/in_view {
  boards, expect_in_view, expect_words_to_be_clear, smallest_square, square_width,
}
import ../testing/player { advice, drag, footer, press_all, tap }
import ../testing/screens {
  Pointer, every_screen, is_inside, open_in, phone_on_its_side, resize, small_phone,
}

with test_tabs

const all_that_a_hint_says = ["they all agree here", "Cut along", "Drag through", "will carry"]

test "on a small phone, every hint is in view with the board, which stays still" {
  set_time_limit(5m)
  screen = each(small_phone, phone_on_its_side)
  tab = open_in(screen, each("loaf", "battenberg", "wreath", "wedding"), :finger)
  expect tab.count(role(:tab)) == 3 and tab.count(css(".share")) == 1
  expect square_width(tab) >= smallest_square
  boards_at_first = tab.bounding_boxes(css(boards))
  expect_in_view(tab, screen, boards_at_first)
  while tab.is_enabled(css(".hint-button")) {
    tab.press("h")
    expect_in_view(tab, screen, boards_at_first)
  }
}

// The first two are the tallest and the widest cakes, and start with the longest hint that there
// is. The third starts with one that has many pictures.
test "in any window, the longest hint is in view with the board, which stays still" {
  set_time_limit(5m)
  (cake, phrases) = each(
    ("devious-38", all_that_a_hint_says.list()),
    ("devious-23", all_that_a_hint_says.list()),
    ("devious-32", ["only 6 fair pieces"].list()),
  )
  tab = open_in(small_phone, cake, each(Pointer.all))
  for screen in every_screen {
    resize(tab, screen)

    // Three of the widest cake, side by side, need a window of about 1,000 pixels for that.
    expect screen.width == 960 or square_width(tab) >= smallest_square
    boards_at_first = tab.bounding_boxes(css(boards))
    tab.press("h")
    expect phrases.all(phrase => advice(tab).contains(phrase))
    expect_in_view(tab, screen, boards_at_first)
    expect_words_to_be_clear(tab)
    press_all(tab, "h ctrl+z")
    expect_in_view(tab, screen, boards_at_first)
    expect_words_to_be_clear(tab)
  }
}

test "in any window, the lesson's opening, a remark and a warning are in view with the board" {
  set_time_limit(5m)
  tab = open_in(small_phone, "loaf", each(Pointer.all))
  for screen in every_screen {
    resize(tab, screen)
    wait(9s)
    expect square_width(tab) >= smallest_square
    boards_at_first = tab.bounding_boxes(css(boards))
    expect_in_view(tab, screen, boards_at_first)
    opening = tab.bounding_box(css(".premise"))
    expect is_inside(opening, screen) and opening.y + opening.height <= boards_at_first[0].y

    drag(tab, "six", [(3.0, 0.0), (3.0, 1.0), (4.0, 1.0)])
    tap(tab, "six", (1.5, 2.0))
    expect footer(tab, "six").starts_with("Cut off:") and advice(tab).starts_with("A 3 means")
    expect_in_view(tab, screen, boards_at_first)
    expect_words_to_be_clear(tab)
    tab.press("ctrl+z")
  }
}
