// A trial's buttons and words fit the window, and nothing moves to make room for them.
import test_tabs { BrowserTab, css }
import ../testing/in_view {
  boards, expect_in_view, expect_words_to_be_clear, shared_pixels, smallest_square, square_width,
}
import ../testing/old_saves
import ../testing/player { advice, has_trial, own_cuts, press_all }
import ../testing/saves { store_save_text }
import ../testing/screens {
  Pointer, every_screen, grown, open_in, phone_on_its_side, resize, small_phone,
}

with test_tabs

// Each button has its own place, which holds all of its label.
fn expect_buttons_to_be_clear(tab: BrowserTab) {
  buttons = tab.bounding_boxes(css(".tools button"))
  for at, button in buttons {
    expect button.width >= 36.0
    expect not buttons[..at].any(other => other.overlaps(grown(button, -shared_pixels)))
  }

  for label in tab.bounding_boxes(css(".tools span")) {
    expect buttons.count(button => button.overlaps(label)) == 1
  }
}

test "on a small phone, a cake from before trials can be tried, checked and finished, all in view" {
  set_time_limit(5m)
  screen = each(small_phone, phone_on_its_side)
  tab = open_in(screen, "tray", :finger)
  store_save_text(tab, old_saves.wedding_before_trials)
  tab.visit("/?cake=wedding")
  tab.click("For four")
  expect own_cuts(tab, "four") == "M500 0v100" and not has_trial(tab)
  expect square_width(tab) >= smallest_square
  boards_at_first = tab.bounding_boxes(css(boards))
  expect_in_view(tab, screen, boards_at_first)
  for button in ["Try", "Check"] {
    tab.click(button)
    expect_in_view(tab, screen, boards_at_first)
  }

  expect advice(tab) == "No mistakes so far. Pencil marks aren’t checked."
  while tab.is_enabled(css(".hint-button")) {
    tab.press("h")
    expect_in_view(tab, screen, boards_at_first)
  }

  expect not has_trial(tab)
}

test "in any window, a trial's buttons and words are in view, and nothing moves for them" {
  set_time_limit(5m)
  tab = open_in(small_phone, each("devious-38", "devious-23"), each(Pointer.all))
  for screen in every_screen {
    resize(tab, screen)
    boards_at_first = tab.bounding_boxes(css(boards))
    buttons_at_first = tab.bounding_boxes(css(".tools > button"))

    // These show the longest hint in a trial, then Check's answer, and then take it all back.
    for keys in ["t", "h", "h k t m", "b", "ctrl+z ctrl+z ctrl+z ctrl+z ctrl+z"] {
      press_all(tab, keys)
      expect_in_view(tab, screen, boards_at_first)
      expect_words_to_be_clear(tab)
      expect_buttons_to_be_clear(tab)
      expect tab.bounding_boxes(css(".tools > button")) == buttons_at_first
      if not has_trial(tab) { continue }
      covered = tab.bounding_boxes(css(".board .top, .party-card h2, .share"))
      for tag in tab.bounding_boxes(css(".trial-tag")) {
        expect not covered.any(other => other.overlaps(tag))
      }
    }

    expect tab.is_disabled("Clear")
  }
}
