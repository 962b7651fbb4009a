// Most of these play the Little Loaf.
//
//     o o2o o
//     2   2 1
//     o1o2o1o
//       3   2
//     o .0%1o
import test_tabs { BrowserTab, css, open_blank_tab, open_tab, wait }
import ./testing/player {
  advice, board, carried_cuts, drag, footer, hold, icing, own_cuts, point, tap,
}

with test_tabs

const cut_of_the_3 = "M100 200h100"
const icing_of_the_0 = "M126 226H274V274H126Z"

test "a drag along a line cuts one plan, and the others get only what the numbers force" {
  tab = open_tab("/")
  drag(tab, "three", [(1.0, -0.1), (1.0, 2.0)])
  expect own_cuts(tab, "three") == "M100 0v100M100 100v100"
  expect own_cuts(tab, "four") == "" and carried_cuts(tab, "four") == cut_of_the_3
  expect icing(tab, "three") == icing_of_the_0
  expect icing(tab, each("four", "six")) == "M26 126H174V174H26Z{icing_of_the_0}"
}

test "icing across a 2 cuts it on both other plans, until that's undone" {
  tab = open_tab("/")
  drag(tab, "six", [(0.5, 0.5), (0.5, 1.5)])
  expect icing(tab, "six") == "M26 26H74V174H26Z{icing_of_the_0}"
  expect carried_cuts(tab, "three") == "M0 100h100{cut_of_the_3}"
  expect carried_cuts(tab, "four") == "M0 100h100{cut_of_the_3}"
  expect tab.count(css("#board-six .party-three.cut")) == 2
  expect tab.count(css("#board-six .party-six.cut")) == 1

  tab.click("Undo")
  expect carried_cuts(tab, "three") == cut_of_the_3 and tab.is_disabled("Undo")
  tab.click("Redo")
  expect carried_cuts(tab, "three") == "M0 100h100{cut_of_the_3}" and tab.is_disabled("Redo")
}

test "taps cut an edge, ice it and clear it" {
  tab = open_tab("/")
  tap(tab, "four", (3.0, 0.5))
  expect own_cuts(tab, "four") == "M300 0v100"
  tap(tab, "four", (3.0, 0.5))
  expect own_cuts(tab, "four") == "" and icing(tab, "four") == "M226 26H374V74H226Z{icing_of_the_0}"
  tap(tab, "four", (3.0, 0.5))
  expect icing(tab, "four") == icing_of_the_0 and tab.is_disabled("Clear")
}

test "a tap that changes nothing isn't a step to undo" {
  tab = open_tab("/")
  tap(tab, "four", (3.0, 0.5))
  tab.click("Undo")
  tap(tab, "four", (0.5, 0.5))
  expect tab.is_disabled("Undo") and tab.is_enabled("Redo")
}

test "a right click ices an edge, and another clears it" {
  tab = open_tab("/")
  tab.right_click(board("six"))  // The middle of the board is the 2 between squares 5 and 6.
  expect carried_cuts(tab, "three") == "M200 100v100{cut_of_the_3}"
  tab.right_click(board("six"))
  expect carried_cuts(tab, "three") == cut_of_the_3
}

test "a carried mark can't be tapped away, and the page says where it came from" {
  tab = open_tab("/")
  tap(tab, "three", (1.5, 2.0))
  expect advice(tab) == "A 3 means that all three plans cut here." and tab.is_disabled("Undo")
  tap(tab, "six", (1.0, 1.5))
  tap(tab, "three", (1.0, 1.5))
  expect advice(tab) == "You cut this 1 for the party of six, so it can’t be cut here too."
  drag(tab, "four", [(0.5, 0.5), (0.5, 1.5)])
  tap(tab, "three", (0.5, 1.0))
  expect advice(tab) == "You iced this 2 for the party of four, so it has to be cut here."
  wait(9s)
  expect advice(tab).starts_with("Party of")
}

test "a tap on a whole share finishes it, and a guest is pleased" {
  tab = open_tab("/")
  tap(tab, "six", (1.5, 2.5))
  expect own_cuts(tab, "six") == "M200 200h100M100 200v100M300 200v100"
  expect footer(tab, "six") == "1 of 6 pieces finished"
  expect tab.count(css(".party-six .happy")) == 1 and tab.count(css(".party-four .happy")) == 0
}

test "a whole share is outlined, and its button finishes it" {
  tab = open_tab("/")
  expect tab.attribute(css("#board-six .ready"), "d")
    == "M100 200h100M200 200h100M100 200v100M300 200v100"
  expect not tab.is_visible("Finish a piece for four")
  finished_icing = css("#board-six .finished .glaze")
  expect tab.attribute(finished_icing, "d") == ""
  tab.click("Finish a piece for six")
  expect tab.attribute(finished_icing, "d") == icing_of_the_0
  expect own_cuts(tab, "six") == "M200 200h100M100 200v100M300 200v100"
  expect tab.count(css("#board-six .ready")) == 0
}

test "pointing at icing counts it, on each plan" {
  tab = open_tab("/")
  drag(tab, "three", [(0.5, 2.5), (1.5, 2.5)])
  expect footer(tab, "three") == "This icing: 3 of 4 squares, 3 of 4 cherries"
  expect footer(tab, "four") == "This icing: 2 of 3 squares, 2 of 3 cherries"
  point(tab, "three", (3.5, 0.5))
  expect footer(tab, "three") == "0 of 3 pieces finished"
}

test "what can't be fair is hatched and explained" {
  set_time_limit(2m)
  (party, path, squares, complaint) = each(
    ("six", [(1.5, 2.5), (0.5, 2.5)].list(), 3, "Too big: 3 of 2 squares, 3 of 2 cherries."),
    (
      "six",
      [(3.0, 0.0), (3.0, 1.0), (4.0, 1.0)].list(),
      1,
      "Cut off: 1 square and 1 cherry won’t make fair pieces.",
    ),
    ("three", [(1.5, 1.5), (2.5, 1.5), (2.5, 2.5)].list(), 4, "A cut runs through this icing."),
  )
  tab = open_tab("/")
  expect tab.count(css("#board-{party} .trouble")) == 0
  drag(tab, party, path)
  expect footer(tab, party) == complaint
  hatching = tab.attribute(css("#board-{party} .trouble"), "d") else ""
  expect hatching.bytes.count(letter => letter == 'M') == squares
}

test "Clear takes every mark away, and can be undone" {
  tab = open_tab("/")
  tap(tab, "three", (1.0, 0.5))
  tap(tab, "six", (3.0, 0.5))
  tab.click("Clear")
  expect own_cuts(tab, "three") == "" and own_cuts(tab, "six") == ""
  tab.click("Undo")
  expect own_cuts(tab, "three") == "M100 0v100" and own_cuts(tab, "six") == "M300 0v100"
}

test "Escape calls off a stroke" {
  tab = open_tab("/")
  hold(tab, "three", [(1.0, 0.0), (1.0, 1.0)])
  expect own_cuts(tab, "three") == "M100 0v100"
  tab.press("escape")
  point(tab, "three", (1.0, 2.0))
  tab.pointer_up()
  expect own_cuts(tab, "three") == "" and tab.is_disabled("Undo")
}

test "a finger's stroke is kept when it lifts, and dropped if it's interrupted" {
  set_time_limit(2m)
  tab = open_blank_tab()
  tab.add_touch_screen()
  tab.visit("/")
  tab.finger_down(board("three"), 100.0, 0.0)
  tab.finger_move(board("three"), 100.0, 100.0)
  ending = each("lift", "cancel", "second finger")
  if ending == "second finger" { tab.finger_down(board("three"), 200.0, 0.0, finger: 2) }

  if ending == "cancel" { tab.cancel_touch() } else { tab.finger_up() }
  expect own_cuts(tab, "three") == if ending == "lift" { "M100 0v100" } else { "" }
}

// Positions are in half squares here, as the middles of edges.
fn cut_edges(tab: BrowserTab, party: Str, edges: [(Int, Int)]) {
  for (x, y) in edges { tap(tab, party, (F64(x) / 2.0, F64(y) / 2.0)) }
}

test "three fair plans aren't served while a number is short, and cuts alone can then solve the cake" {
  set_time_limit(2m)
  tab = open_tab("/?cake=cupcake")
  cut_edges(tab, "four", [(3, 2), (4, 3), (3, 4), (6, 3), (5, 4), (2, 5), (4, 5), (5, 6)])
  cut_edges(tab, "six", [
    (3, 2), (5, 2), (1, 4), (4, 3), (3, 4), (6, 3), (4, 5), (3, 6), (6, 5), (5, 6),
  ])
  cut_edges(tab, "three", [(4, 1), (4, 3), (3, 4), (5, 4), (2, 5), (6, 5)])
  expect advice(tab).starts_with("All three plans are fair, but")
  expect tab.attribute(css("#board-six .short"), "cx") == "250"
  expect tab.attribute(css("#board-six .short"), "cy") == "100"

  for _ in 0..6 { tab.click("Undo") }
  expect tab.count(css(".short")) == 0
  cut_edges(tab, "three", [(5, 2), (1, 4), (4, 3), (3, 4), (4, 5), (5, 6)])
  expect advice(tab) == "All three plans are fair. Time for cake!"
}
