import test_tabs { css }
import ./testing/player { carried_cuts, drag, plans_on_show, solve_by_hints, tap }
import ./testing/screens { Screen, open_in }
import ./testing/waits { wait_for_double_to_lapse, wait_for_lesson_to_turn }

with test_tabs

const phone = Screen { width: 360, height: 740 }

test "a phone shows one plan at a time, and marks are carried to the hidden ones" {
  tab = open_in(phone, "cupcake")
  expect plans_on_show(tab) == ["three"]
  drag(tab, "three", [(2.5, 0.5), (2.5, 1.5)])
  tab.click("For six")
  expect plans_on_show(tab) == ["six"] and carried_cuts(tab, "six") == "M200 100h100"
}

test "the lesson turns to the plan that it's talking about" {
  tab = open_in(phone, "loaf")
  expect plans_on_show(tab) == ["six"]
  tap(tab, "six", (1.5, 2.5))
  wait_for_lesson_to_turn()
  expect plans_on_show(tab) == ["four"]
}

test "every screen fits a phone" {
  set_time_limit(2m)
  tab = open_in(phone, "wedding")
  expect not tab.overflows_horizontally(css("html"))
  for opener in ["Cakes", "How to play"] {
    tab.click(opener)
    expect not tab.overflows_horizontally(css("dialog"))
    tab.click("Close")
    wait_for_double_to_lapse()
  }

  tab.visit("/?cake=cupcake")
  solve_by_hints(tab)
  expect tab.is_visible("Cupcake is served") and not tab.overflows_horizontally(css("html"))
}
