import test_tabs { BrowserTab, css, open_tab, wait }
import ./bakery/menu { menu }
import ./play/progress { Progress }
import ./testing/cakes { cake_name, label_of, visit_cake }
import ./testing/player { hold, own_cuts, point, solve_by_hints }
import ./testing/saves { store_save }
import ./testing/screens { laptop, open_in }
import ./testing/waits { wait_for_table }

with test_tabs

fn guest_list(tab: BrowserTab) -> List<Text> { tab.texts(css(".guest-list li")) }

test "a solved cake is served to three, then four, then six" {
  set_time_limit(2m)
  tab = open_tab("/?cake=tray")
  solve_by_hints(tab)
  expect guest_list(tab) == ["Ada is waiting…", "Bo is waiting…", "Cleo is waiting…"]
  for (guests, squares, cherries) in [(3, 8, 4), (4, 6, 3), (6, 4, 2)] {
    wait(3s)
    expect tab.texts(css(".guest-list span"))
      == List.filled(guests, "{squares} squares and {cherries} cherries")
    expect tab.count(css(".tea-table .happy")) == guests and tab.count(css(".helping")) == guests
    for seat in 0..guests {
      piece = ".helping:nth-last-child({seat + 1})"
      expect tab.count(css("{piece} .cherry")) == cherries
      expect (tab.attribute(css("{piece} .top"), "d") else "").bytes.count(letter => letter == 'M')
        == squares
    }

    wait(2200ms)
  }

  wait(1m)
  expect guest_list(tab).size == 6
}

test "the table's cake is cut as planned, and each piece goes to its own plate" {
  tab = open_tab("/?cake=cupcake")
  tab.set_reduced_motion(true)
  solve_by_hints(tab)
  wait(1500ms)
  expect tab.attribute(css(".slicing .cuts"), "d")
    == "M200 100h100M0 200h100M200 100v100M100 200h100M200 200v100M200 300h100"
  wait(3s)
  (pieces, plates) = (tab.bounding_boxes(css(".helping .top")), tab.bounding_boxes(css(".plate")))
  expect pieces.size == 3
  for seat, piece in pieces {
    plate = plates[seat]
    expect plate.x < piece.x and piece.x + piece.width < plate.x + plate.width
    expect plate.y < piece.y and piece.y + piece.height < plate.y + plate.height
  }
}

test "picking a party stops the tour there" {
  tab = open_tab("/")
  solve_by_hints(tab)
  tab.click("For four")
  wait(1m)
  expect tab.texts(css(".guest-list strong")) == ["Ada", "Bo", "Cleo", "Dev"]
}

test "Next cake goes on to one that hasn't been served" {
  tab = open_tab("/?cake=cupcake")
  solve_by_hints(tab)
  tab.visit("/?cake=loaf")
  solve_by_hints(tab)
  tab.click("Next cake")
  expect cake_name(tab) == "Tea Tray" and tab.count(css(".party-card")) == 3
  expect label_of(tab, "cupcake") == "Gentle · Served"
  tab.click("Cakes")
  expect tab.is_visible("2 of 12 served")
}

// Solves the Wedding Cake, when it and these are all that haven't been served, and goes on.
fn go_on_from_the_last_cake(unserved: [Str]) -> BrowserTab {
  tab = open_in(laptop, "loaf")
  served = menu.map(dish => dish.id).filter(id => id != "wedding" and not unserved.has(id))
  store_save(tab, Progress { served })
  visit_cake(tab, "wedding")
  solve_by_hints(tab)
  tab.click("Next cake")
  tab
}

test "after the last house cake, Next cake goes round to the first that hasn't been served" {
  set_time_limit(3m)
  expect cake_name(go_on_from_the_last_cake(["tray", "forest"])) == "Tea Tray"
}

test "once every house cake has been served, Next cake orders a tricky one" {
  set_time_limit(3m)
  expect go_on_from_the_last_cake([]).address().starts_with("/?cake=tricky-")
}

test "a served cake can be cut again, and Undo brings the party back" {
  tab = open_tab("/")
  solve_by_hints(tab)
  tab.click("Cut it again")
  expect own_cuts(tab, "six") == "" and tab.count(css(".tea-table")) == 0
  tab.click("Undo")
  wait_for_table()
  expect tab.is_visible("Little Loaf is served")
}

test "a stroke that's cut short by the party's arrival leaves nothing behind" {
  tab = open_tab("/")
  while tab.is_enabled(css(".hint-button")) { tab.click(css(".hint-button")) }
  hold(tab, "three", [(1.0, 0.0), (1.0, 1.0)])
  wait_for_table()
  tab.pointer_up()
  tab.click("Cut it again")
  point(tab, "three", (1.0, 2.0))
  expect own_cuts(tab, "three") == ""
}
