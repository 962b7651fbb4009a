import test_tabs { BrowserTab, css, open_tab }
import ./testing/player { advice, drag, footer, has_trial, icing, own_cuts, pencil_cuts, tap }
import ./testing/saves { save_of, store_save }
import ./testing/tray { a, b, d, line_b, line_d, tea_tray, tray_with }

with test_tabs

test "the lesson starts with a hint, and moves on when it's followed" {
  tab = open_tab("/")
  expect tab.texts(css(".hint p")) == [
    "Party of six. These squares make exactly one share.",
    "Tap the middle of one of them to finish the piece. A number will carry that to another plan.",
  ]
  expect tab.attribute(css("#board-six .to-cut"), "d") == "M200 200h100M100 200v100M300 200v100"
  expect tab.attribute(css("#board-six .to-ice"), "d") == ""
  expect tab.count(css(".sketch")) == 1

  // This is the first move that README.md describes.
  tap(tab, "six", (1.5, 2.5))
  expect footer(tab, "six") == "1 of 6 pieces finished"
  for party in ["three", "four"] { expect icing(tab, party).contains("M226 226H374V274H226Z") }

  // Cutting the 1 beside that piece ices it for the party of four, which completes a share there.
  expect advice(tab).starts_with("Party of four. These squares make exactly one share.")
}

test "one press shows a hint without marking anything, and the next makes its marks" {
  tab = open_tab("/?cake=tray")
  expect tab.count(css(".sketch")) == 0
  tab.click("Hint")
  expect tab.count(css(".sketch")) == 1 and tab.is_disabled("Undo")
  tab.click("Do it")
  expect tab.count(css(".sketch")) == 0
  tab.click("Undo")
  expect tab.count(css(".sketch")) == 0 and tab.is_disabled("Clear")
}

test "the icing that a hint sketches is the icing that it then makes" {
  tab = open_tab("/")
  for _ in 0..2 { tab.click("Do it") }

  // The bottom left corner has been cut from its neighbor, so it has to join the square above.
  upward = "M26 126H74V274H26Z"
  expect tab.attribute(css("#board-four .to-ice"), "d") == upward
  expect not icing(tab, "four").contains(upward)
  tab.click("Do it")
  expect icing(tab, "four").contains(upward)
}

test "a hint goes away when the player does something else" {
  tab = open_tab("/?cake=tray")
  tab.click("Hint")
  tap(tab, "six", (2.0, 0.5))
  expect tab.count(css(".sketch")) == 0 and tab.is_visible("Hint")
}

test "a wrong mark is pointed out before anything else" {
  tab = open_tab("/")
  drag(tab, "six", [(0.5, 2.5), (1.5, 2.5)])
  expect advice(tab).starts_with("Party of six. This icing is a mistake.")
  ring = css("#board-six .to-clear")
  expect tab.attribute(ring, "cx") == "100" and tab.attribute(ring, "cy") == "250"
  tab.click("Do it")
  expect tab.is_disabled("Clear")
}

test "a hint about shapes draws as many as it speaks of" {
  tab = open_tab("/?cake=forest")
  tab.click("Hint")
  while not advice(tab).contains("fair pieces") {
    tab.click("Do it")
    tab.click("Hint")
  }

  expect advice(tab).contains("only {tab.count(css(".shapes svg"))} fair pieces")
}

test "a wrong mark is found on a cake of the hardest level too" {
  tab = open_tab("/?cake=wedding")
  tap(tab, "three", (4.0, 1.5))
  tab.click("Hint")
  expect advice(tab).starts_with("Party of three. This cut is a mistake.")
}

test "a mistake that's pointed out can be tapped away, even where two wrong marks share a number" {
  tab = open_tab("/")

  // The answer cuts this 2 for three and six, so a cut for four and icing for six are both wrong.
  for party in ["four", "six", "six"] { tap(tab, party, (2.0, 0.5)) }
  expect advice(tab).contains("is a mistake. Tap the ringed edge until it’s clear.")
  party = if advice(tab).starts_with("Party of four") { "four" } else { "six" }
  var seen = List<Text>()
  for _ in 0..2 {
    tap(tab, party, (2.0, 0.5))
    seen.extend(tab.texts(css("#cursor-words")))
  }

  expect seen.has("Edge right of row 1, column 2: number 2, open.")
}

// Cuts D for this party, cuts B for six in pencil, and asks for a hint.
fn hint_in_a_trial(party: Str) -> BrowserTab {
  tab = open_tab("/?cake=tray")
  tap(tab, party, d)
  tab.click("Try")
  tap(tab, "six", b)
  tab.click("Hint")
  tab
}

fn ringed(tab: BrowserTab, party: Str) -> List<Text> {
  ["cx", "cy"].map(name => tab.attribute(css("#board-{party} .to-clear"), name) else "")
}

test "in a trial, a wrong firm mark comes first, and Do it takes the trial back too" {
  tab = hint_in_a_trial("three")
  expect ringed(tab, "three") == ["100", "150"]
  expect advice(tab)
    == "Party of three. This cut is a mistake. It’s firm, so the trial must be taken back first."
  tab.click("Do it")
  expect not has_trial(tab) and tab.is_disabled("Clear")
  tab.click("Undo")
  expect has_trial(tab) and own_cuts(tab, "three") == line_d and pencil_cuts(tab, "six") == line_b
}

test "a hint to take the trial back goes on to the mistake once the player has" {
  tab = hint_in_a_trial("three")
  tab.click("Take back")
  expect ringed(tab, "three") == ["100", "150"]
  expect advice(tab).ends_with("Tap the ringed edge until it’s clear.")
}

test "a wrong pencil mark is rubbed out by itself, and the trial goes on" {
  tab = hint_in_a_trial("four")
  expect ringed(tab, "six") == ["200", "50"]
  expect advice(tab) == "Party of six. This cut is a mistake. Tap the ringed edge until it’s clear."
  tab.click("Do it")
  expect has_trial(tab) and own_cuts(tab, "four") == line_d and pencil_cuts(tab, "six") == ""
}

test "an old hint doesn't take back a trial that another tab has since started" {
  tab = hint_in_a_trial("three")
  sheet = tray_with([], in_pencil: [(:three, a)])
  store_save(tab, save_of(tea_tray, sheet, is_helped: true), is_heard: false)
  tab.click("Do it")
  expect has_trial(tab) and pencil_cuts(tab, "three") == "M100 0v100"
}
