import test_tabs { css, open_tab }
import ./testing/cakes { cake_name, choose_cake, entry_for, label_of, visit_cake }
import ./testing/old_saves
import ./testing/player { advice, icing, own_cuts, press_all, solve_by_hints, tap }
import ./testing/saves { bookmark_key, save_of, store_save, store_save_text }
import ./testing/screens { laptop, open_in }
import ./testing/tray { a, line_a, tea_tray, tray_with }
import ./testing/waits { wait_for_bake, wait_for_other_tabs }

with test_tabs

test "choosing a cake opens it, and Back returns to the one before" {
  tab = open_tab("/")
  tab.click("Cakes")
  expect tab.count(css(".dishes a")) == 12 and tab.is_visible("0 of 12 served")
  tab.click(css(entry_for("heart")))
  expect cake_name(tab) == "Sweetheart" and tab.count(css("dialog")) == 0
  expect tab.texts(css(".share")) == [
    "12 squares and 8 cherries each",
    "9 squares and 6 cherries each",
    "6 squares and 4 cherries each",
  ]
  tab.back()
  expect cake_name(tab) == "Little Loaf"
}

test "each cake keeps its own marks, and Undo doesn't reach back to another cake" {
  tab = open_tab("/?cake=tray")
  tap(tab, "four", (2.0, 0.5))
  expect label_of(tab, "tray") == "Gentle · Started"
  choose_cake(tab, "forest")
  expect own_cuts(tab, "four") == "" and tab.is_disabled("Undo")
  tab.back()
  expect own_cuts(tab, "four") == "M200 0v100"
}

test "a later visit goes on where the last one stopped" {
  tab = open_tab("/?cake=tray")
  tap(tab, "four", (2.0, 0.5))
  tab.visit("/")
  expect cake_name(tab) == "Tea Tray" and own_cuts(tab, "four") == "M200 0v100"
}

test "a visit goes to the cake that was opened last, even if an older version opened it" {
  tab = open_in(laptop, "tray")
  tap(tab, "six", a)
  visit_cake(tab, "cupcake")
  store_save_text(tab, old_saves.forest_opened_before_rounds)
  tab.visit("/")
  expect cake_name(tab) == "Black Forest"
  visit_cake(tab, "cupcake")
  tab.visit("/")
  expect cake_name(tab) == "Cupcake"
  visit_cake(tab, "tray")
  expect own_cuts(tab, "six") == line_a
}

test "a bookmark that can't be read leads to the lesson, and costs no marks" {
  tab = open_in(laptop, "tray")
  tap(tab, "six", a)
  tab.store(:local, bookmark_key, "damaged")
  tab.visit("/")
  expect cake_name(tab) == "Little Loaf"
  visit_cake(tab, "tray")
  expect own_cuts(tab, "six") == line_a
}

test "two tabs on one cake share their marks, and neither can undo the other's" {
  (first, second) = (open_tab("/?cake=tray"), open_tab("/?cake=tray"))
  tap(first, "four", (2.0, 0.5))
  wait_for_other_tabs()
  tap(second, "six", (2.0, 0.5))
  wait_for_other_tabs()
  expect own_cuts(second, "four") == "M200 0v100" and own_cuts(first, "six") == "M200 0v100"
  expect first.is_disabled("Undo") and second.is_enabled("Undo")
}

test "an address that names no cake gets the first one, and says so" {
  tab = open_tab("/?cake=trifle")
  expect cake_name(tab) == "Little Loaf"
  expect advice(tab) == "That cake isn’t on the menu, so here’s another."
}

test "a fresh cake is baked, and its address gives a friend the same one" {
  set_time_limit(2m)
  tab = open_tab("/")
  tab.click("Cakes")
  tab.click("Bake a gentle cake")
  expect tab.is_visible("Your cake is in the oven…")
  wait_for_bake()
  expect tab.texts(css(".dish .badge")) == ["Gentle"] and tab.count(css("#board-six text")) == 24

  friend = open_tab(tab.address(), browser: "phone")
  wait_for_bake()
  expect friend.screen() == tab.screen()

  first_address = tab.address()
  solve_by_hints(tab)
  tab.click("Next cake")
  expect tab.address().contains("gentle-") and tab.address() != first_address
}

test "after a cake that came out easy, the next is ordered at the level that was asked for" {
  set_time_limit(3m)
  tab = open_tab("/?cake=devious-9013")
  wait_for_bake()
  expect tab.texts(css(".dish .badge")) == ["Tricky"]
  solve_by_hints(tab)
  tab.click("Next cake")
  expect tab.address().contains("devious-")
}

// The page bakes in JavaScript, so this also checks that it gets the cake that addresses.tests
// does.
test "marks that the first version saved come back on the same edges of the same fresh cake" {
  set_time_limit(2m)
  tab = open_tab("/")
  store_save_text(tab, old_saves.fresh_cake_before_the_list)
  tab.visit("/")
  wait_for_bake()
  expect cake_name(tab) == "Fresh Bake 4821"
  expect tab.texts(css("#board-six text")).join("") == "001112122"
  expect own_cuts(tab, "three") == "" and icing(tab, "three").contains("M326 26H374V174H326Z")
  expect own_cuts(tab, "four")
    == "M200 100v100M400 100v100M200 200v100M200 300h100M400 200v100M300 300h100"
  expect own_cuts(tab, "six") == "M200 100v100M200 200h100M400 100v100M300 200h100"
  tab.click("Cakes")
  expect tab.is_visible("1 of 12 served")
}

test "going back while a cake is in the oven leaves it there" {
  tab = open_tab("/?cake=tray")
  tab.click("Cakes")
  tab.click("Bake a gentle cake")
  tab.back()
  wait_for_bake()
  expect cake_name(tab) == "Tea Tray" and tab.count(css(".party-card")) == 3
}

test "a tab that missed another's mark keeps both that and its own next one" {
  tab = open_tab("/?cake=tray")
  store_save(tab, save_of(tea_tray, tray_with([(:three, a)]), is_helped: true), is_heard: false)
  press_all(tab, "4 right right right c")
  expect own_cuts(tab, "three") == "M100 0v100" and own_cuts(tab, "four") == "M200 0v100"
  tab.reload()
  expect own_cuts(tab, "three") == "M100 0v100" and own_cuts(tab, "four") == "M200 0v100"
}
