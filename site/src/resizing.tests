// Someone who zooms, or turns a tablet, carries on where they were.
import test_tabs { BrowserTab, css, open_tab, wait }
import ./testing/cakes { choose_cake, entry_for }
import ./testing/player { board, hold, own_cuts, plans_on_show, point, press_all, spoken }
import ./testing/screens { Screen, laptop, open_in, phone_on_its_side, resize, tablet }
import ./testing/waits { wait_for_layout }

with test_tabs

fn open_tray(screen: Screen) -> BrowserTab {
  tab = open_tab("/?cake=tray")
  resize(tab, screen)
  tab
}

// The player's cuts on the plans for three, four and six, which a laptop shows all at once.
fn all_cuts(tab: BrowserTab) -> List<Text> {
  resize(tab, laptop)
  ["three", "four", "six"].map(party => own_cuts(tab, party))
}

test "three plans need a window that's 960 pixels wide" {
  expect plans_on_show(open_in(Screen { width: 959, height: 700 }, "tray")) == ["three"]
  expect plans_on_show(open_in(Screen { width: 960, height: 700 }, "tray"))
    == ["three", "four", "six"]
}

test "the arrows and Enter still work after a resize" {
  (from, to) = each((laptop, tablet), (tablet, laptop))
  tab = open_tray(from)
  press_all(tab, "4 right")
  resize(tab, to)
  press_all(tab, "right right enter")
  expect all_cuts(tab) == ["", "M200 0v100", ""]
}

test "the Hint button keeps the focus through a resize" {
  tab = open_tray(laptop)
  tab.press("4")
  tab.focus("Hint")
  resize(tab, tablet)
  expect tab.is_focused("Hint")
}

fn focused_plan(tab: BrowserTab) -> Text {
  ["three", "four", "six"].first_where(
    party => tab.is_visible(board(party)) and tab.is_focused(board(party))
  ) else panic("a board should have the focus")
}

type Approach = by_keys | after_a_hint | by_mouse

test "a board keeps the focus and its cursor through any resizes, however the player came to it" {
  set_time_limit(3m)
  (first, others) = each(
    (laptop, [tablet, phone_on_its_side]),
    (tablet, [phone_on_its_side, laptop]),
    (phone_on_its_side, [laptop, tablet]),
  )
  tab = open_tray(first)
  press_all(tab, "4 right right right")
  match each(Approach.all) {
    :by_keys => {}

    // This hint is about the plan for six, which only a narrow window turns the keys to.
    :after_a_hint => press_all(tab, "3 h")

    // The mouse stays where it is, and the board moves out from under it.
    :by_mouse => point(tab, "four", (2.0, 0.5))
  }

  plan = focused_plan(tab)
  for screen in others[..] + [first] {
    resize(tab, screen)
    wait_for_layout()
    expect focused_plan(tab) == plan
    expect spoken(tab) == ["Edge right of row 1, column 2: no number, open."]
  }

  tab.press("enter")
  expect all_cuts(tab)
    == ["three", "four", "six"].map(party => Text(if party == plan { "M200 0v100" } else { "" }))
}

test "no other control loses the focus to a resize" {
  set_time_limit(3m)
  (from, to) = each((laptop, tablet), (tablet, laptop))
  tab = open_tab("/")
  resize(tab, from)
  press_all(tab, "6 right c")
  var controls: List<Text> = [
    "Cakes",
    "How to play",
    "Finish a piece for six",
    "Undo",
    "Clear",
    "Do it",
  ]
  if from == tablet { controls.push("For six") }
  for control in controls {
    tab.focus(control)
    for screen in [to, from] {
      resize(tab, screen)
      expect tab.is_focused(control)
    }
  }

  tab.click("Cakes")
  resize(tab, to)
  expect tab.is_focused(css(entry_for("loaf")))
}

test "when the window widens, letters still mark the plan that was on show" {
  tab = open_tray(tablet)
  press_all(tab, "3 right right right")
  tab.click("Hint")
  expect tab.is_visible(board("six"))
  resize(tab, laptop)
  tab.press("c")
  expect all_cuts(tab) == ["", "", "M200 0v100"]
}

test "a stroke whose board is replaced by a resize leaves nothing behind" {
  tab = open_tray(laptop)
  hold(tab, "three", [(2.0, 0.0), (2.0, 1.0)])
  expect own_cuts(tab, "three") == "M200 0v100"
  resize(tab, tablet)
  tab.pointer_up()
  expect all_cuts(tab) == ["", "", ""] and tab.is_disabled("Undo")
}

test "after a resize, the cursor still goes when the mouse leaves a board" {
  tab = open_tray(laptop)
  resize(tab, tablet)
  point(tab, "three", (2.0, 0.5))
  expect tab.count(css(".pointed-edge")) == 1
  tab.hover("Hint")
  expect tab.count(css(".pointed-edge")) == 0
}

test "a board keeps the focus through a resize on a cake that was chosen later" {
  tab = open_tab("/")
  choose_cake(tab, "tray")
  press_all(tab, "4 right")
  wait(1m)
  resize(tab, tablet)
  press_all(tab, "right right enter")
  expect all_cuts(tab) == ["", "M200 0v100", ""]
}
