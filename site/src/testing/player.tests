// Plays the page as a person would. Positions are in squares from the cake's top left corner.
import test_tabs { BrowserTab, css }
import ../bakery/menu { Dish }
import ../play/spot { edge_spot }
import ../rules/cake { Cake }
import ../rules/party { Party }
import ../solver/solve { deduce }
import ./waits { wait_for_table }

pub fn board(party: Str) -> Text { css("#board-{party}") }

pub fn middle_of(cake: Cake, edge: Int) -> (F64, F64) {
  spot = edge_spot(cake, edge)
  (F64(spot.x) / 2.0, F64(spot.y) / 2.0)
}

pub fn point(tab: BrowserTab, party: Str, at: (F64, F64)) {
  tab.point_at(board(party), at.0 * 100.0, at.1 * 100.0)
}

pub fn hold(tab: BrowserTab, party: Str, path: [(F64, F64)]) {
  point(tab, party, path[0])
  tab.pointer_down()
  for at in path[1..] { point(tab, party, at) }
}

pub fn drag(tab: BrowserTab, party: Str, path: [(F64, F64)]) {
  hold(tab, party, path)
  tab.pointer_up()
}

pub fn tap(tab: BrowserTab, party: Str, at: (F64, F64)) { drag(tab, party, [at]) }

pub fn press_all(tab: BrowserTab, keys: Str) {
  for key in keys.split(' ') { tab.press(key) }
}

pub fn spoken(tab: BrowserTab) -> List<Text> { tab.texts(css("#cursor-words")) }

// The lines that are drawn for the player's own firm cuts, and for those that were carried.
pub fn own_cuts(tab: BrowserTab, party: Str) -> Text {
  tab.attribute(css("#board-{party} .cuts:not(.carried, .pencil)"), "d") else ""
}

pub fn carried_cuts(tab: BrowserTab, party: Str) -> Text {
  tab.attribute(css("#board-{party} .cuts.carried:not(.pencil)"), "d") else ""
}

pub fn pencil_cuts(tab: BrowserTab, party: Str) -> Text {
  tab.attribute(css("#board-{party} .cuts.pencil:not(.carried)"), "d") else ""
}

// Where the crosses are that show which icing is in pencil.
pub fn stitches(tab: BrowserTab, party: Str) -> Text {
  path = tab.attribute(css("#board-{party} .stitches"), "d") else ""
  path.replace("m-7-7l14 14m0-14l-14 14", "")
}

pub fn icing(tab: BrowserTab, party: Str) -> Text {
  tab.attribute(css("#board-{party} .icing:not(.finished) .glaze"), "d") else ""
}

pub fn plans_on_show(tab: BrowserTab) -> List<Text> {
  ["three", "four", "six"].filter_map(party => if tab.is_visible(board(party)) {
    Text(party)
  } else {
    none
  })
}

// Whether Try has given way to Keep and Take back.
pub fn has_trial(tab: BrowserTab) -> Bool {
  is_on = tab.is_visible("Take back")
  expect tab.is_visible("Keep") == is_on and tab.is_visible("Try") != is_on
  is_on
}

// Looks in "How to play" to see whether "Count my slips" is on.
pub fn is_switched_on(tab: BrowserTab) -> Bool {
  tab.click("How to play")
  is_on = tab.is_checked("Count my slips")
  tab.click("Close")
  is_on
}

pub fn click_switch(tab: BrowserTab) {
  for control in ["How to play", "Count my slips", "Close"] { tab.click(control) }
}

pub fn slips(tab: BrowserTab) -> Text { tab.texts(css(".slips")).join("") }

pub fn advice(tab: BrowserTab) -> Text { tab.texts(css(".advice")).join("") }

pub fn footer(tab: BrowserTab, party: Str) -> Text {
  tab.texts(css(".party-card.party-{party} footer")).join("")
}

// Follows hints until the cake is solved, and waits for the table to be laid.
pub fn solve_by_hints(tab: BrowserTab) {
  while tab.is_enabled(css(".hint-button")) { tab.click(css(".hint-button")) }
  wait_for_table()
}

// Taps each of the answer's cuts that isn't there yet, and waits for the table to be laid.
pub fn solve_by_hand(tab: BrowserTab, dish: Dish) {
  solution = deduce(dish.cake(), dish.level.effort)
  for party in Party.all {
    tab.press("{party.guests}")
    for edge, mark in solution.layer(party) {
      if mark != :cut { continue }
      point(tab, party.name, middle_of(solution.cake, edge))
      if spoken(tab).join("").ends_with("open.") { tab.press("enter") }
    }
  }

  wait_for_table()
}
