// The count of slips and its switch are in view, and nothing moves to make room for the count.
import test_tabs { css }
import ../rules/party { Party }
import ../rules/sheet { Sheet }
import ../testing/cakes { cake_with_longest_name }
import ../testing/in_view { boards, expect_in_view, shared_pixels }
import ../testing/player { press_all, slips }
import ../testing/saves { save_of, store_save }
import ../testing/screens {
  Pointer, every_screen, grown, is_inside, open_in, phone_on_its_side, resize, small_phone,
}
import ../testing/waits { wait_for_double_to_lapse }

with test_tabs

test "on a small phone, the count of slips is in view through a whole game" {
  set_time_limit(5m)
  screen = each(small_phone, phone_on_its_side)
  tab = open_in(screen, "wedding", :finger)
  boards_at_first = tab.bounding_boxes(css(boards))
  tab.click("How to play")
  expect is_inside(tab.bounding_box(css(".setting")), screen)
  for control in ["Count my slips", "Close"] { tab.click(control) }
  press_all(tab, "h h")
  while tab.is_enabled(css(".hint-button")) {
    expect tab.is_visible("No slips")
    expect_in_view(tab, screen, boards_at_first)
    tab.press("h")
  }

  expect slips(tab) == ""
}

// Cutting every edge makes many slips, and the longest kind of warning.
test "in any window, the count of slips has its own place, and the board doesn't move for it" {
  set_time_limit(5m)
  dish = cake_with_longest_name()
  tab = open_in(small_phone, dish.id, each(Pointer.all))
  var sheet = Sheet(dish.cake())
  for edge in 0..sheet.marks.size {
    for party in Party.all { sheet.put(party, edge, :cut) }
  }

  store_save(tab, save_of(dish, sheet, is_helped: true))
  tab.press("h")
  for screen in every_screen {
    resize(tab, screen)
    tab.click("How to play")
    (switch, dialog) = (tab.bounding_box(css(".setting")), tab.bounding_box(css("dialog")))
    expect is_inside(switch, screen) and switch.y + switch.height <= dialog.y + dialog.height
    tab.click("Close")
    wait_for_double_to_lapse()

    boards_at_first = tab.bounding_boxes(css(boards))
    buttons_at_first = tab.bounding_boxes(css("button"))
    tab.press("s")
    expect slips(tab).size >= "10 slips".size and tab.has_text(css("main"), "Cut off:")
    expect_in_view(tab, screen, boards_at_first)
    expect tab.bounding_boxes(css("button")) == buttons_at_first
    count = grown(tab.bounding_box(css(".slips span")), -shared_pixels)
    others = tab.bounding_boxes(css("{boards}, .complaint, .coach, h1, .dish, button"))
    expect not others.any(other => other.overlaps(count))
    expect screen.width < 960 or not tab.overflows_horizontally(css("h1"))
    tab.press("s")
  }
}
