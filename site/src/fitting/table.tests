// When a cake is served, each party's table is in view with the way onward.
import test_tabs { BrowserTab, css, role, wait }
import ../play/progress { Progress }
import ../solver/solve { deduce }
import ../testing/cakes { cake_with_longest_name, visit_cake }
import ../testing/player { solve_by_hints }
import ../testing/saves { save_of, store_save }
import ../testing/screens {
  Pointer, Screen, every_screen, is_inside, open_in, phones, resize, small_phone,
}
import ../testing/waits { wait_for_table }

with test_tabs

// Each party stays for this long before the next comes.
const sitting = 5200ms

// A click would scroll to its tab, so the parties are left to come by themselves.
fn expect_each_table_in_view(tab: BrowserTab, screen: Screen, line: Str) {
  parts = ".tea-table, .diner, .kicker, [role=tab], .bill footer button"
  for party in ["three", "four", "six"] {
    expect tab.is_visible(role(:img, "A table for {party}")) and tab.is_visible(line)
    expect tab.count(css(parts)) == 7 + tab.count(css(".guest-list li"))
    expect tab.bounding_boxes(css(parts)).filter(box => not is_inside(box, screen)) == []
    wait(sitting)
  }
}

type Arrival = by_solving | by_opening

test "each party's table is in view with its line, the tabs and both buttons" {
  set_time_limit(5m)
  (arrival, windows, pointer) = each(
    (Arrival.by_solving, phones, Pointer.finger),
    (Arrival.by_opening, every_screen, Pointer.finger),
    (Arrival.by_opening, every_screen, Pointer.mouse),
  )

  // The longest name, with "unaided", makes the line as long as it gets.
  dish = cake_with_longest_name()
  solved = save_of(dish, deduce(dish.cake(), dish.level.effort), is_helped: false)
  tab = open_in(small_phone, "loaf", pointer)
  tab.set_reduced_motion(true)
  tab.set_frame_rate(4)
  for screen in windows {
    resize(tab, screen)
    match arrival {
      :by_solving => {
        store_save(tab, Progress {})
        visit_cake(tab, "tray")
        solve_by_hints(tab)
        expect_each_table_in_view(tab, screen, "Tea Tray is served")
      }
      :by_opening => {
        store_save(tab, solved)
        visit_cake(tab, dish.id)
        wait_for_table()
        expect_each_table_in_view(tab, screen, "Fresh Bake 999999 is served unaided")
      }
    }
  }
}
