// Someone who zooms, or turns a tablet, carries on where they were.
import test_tabs { BrowserTab, css, open_tab }
import ./player { own_cuts, press_all }

with test_tabs

table Screen | width: Int | height: Int {
  laptop     | 1366       | 768
  tablet     | 700        | 900
}

fn resize(tab: BrowserTab, screen: Screen) { tab.resize(screen.width, screen.height) }

fn open_tray(screen: Screen) -> BrowserTab {
  tab = open_tab("/?cake=tray")
  resize(tab, screen)
  tab
}

// The player's cuts on the plans for three, four and six, which a laptop shows all at once.
fn all_cuts(tab: BrowserTab) -> List<Text> {
  resize(tab, :laptop)
  ["three", "four", "six"].map(party => own_cuts(tab, party))
}

test "the arrows and Enter still work after a resize" {
  (from, to) = each((Screen.laptop, Screen.tablet), (Screen.tablet, Screen.laptop))
  tab = open_tray(from)
  press_all(tab, "4 right")
  resize(tab, to)
  press_all(tab, "right right enter")
  expect all_cuts(tab) == ["", "M200 0v100", ""]
}

test "the Hint button keeps the focus through a resize" {
  tab = open_tray(:laptop)
  tab.press("4")
  tab.focus("Hint")
  resize(tab, :tablet)
  expect tab.is_focused("Hint")
}
