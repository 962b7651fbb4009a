import test_tabs { BrowserTab, open_tab }
import ./testing/player {
  board, icing, own_cuts, plans_on_show, point, press_all, solve_by_hints, spoken,
}
import ./testing/screens { laptop, open_in, resize, tablet }
import ./testing/waits { wait_for_lesson_to_turn, wait_for_table }

with test_tabs

test "the arrows go from square to edge to square, and Enter taps" {
  tab = open_tab("/")
  press_all(tab, "4 right")
  expect tab.is_focused(board("four"))
  expect spoken(tab) == ["Edge right of row 1, column 1: no number, open."]
  press_all(tab, "enter down")
  expect own_cuts(tab, "four") == "M100 0v100" and own_cuts(tab, "three") == ""
  expect spoken(tab) == ["Edge right of row 2, column 1: number 1, open."]
  press_all(tab, "right down")
  expect spoken(tab) == ["Edge below row 2, column 2: number 3, cut."]
  press_all(tab, "down down right right")
  expect spoken(tab) == ["Row 3, column 3: 2 cherries."]
}

test "the space bar taps too" {
  tab = open_in(laptop, "tray")
  press_all(tab, "4 right right right")
  for mark in ["cut", "iced", "open"] {
    tab.press("space")
    expect spoken(tab) == ["Edge right of row 1, column 2: no number, {mark}."]
  }
}

test "the cursor steps over a hole, and stays put from one plan to the next" {
  tab = open_tab("/?cake=bundt")
  press_all(tab, "3 down down down down right right right")
  expect spoken(tab) == ["Row 3, column 4: 0 cherries."]
  press_all(tab, "right 6 c")
  expect own_cuts(tab, "six") == "M400 200v100" and own_cuts(tab, "three") == ""
}

test "letters mark an edge, and the usual keys undo and redo" {
  tab = open_tab("/")
  press_all(tab, "3 right i")
  expect icing(tab, "three").starts_with("M26 26H174V74H26Z")
  press_all(tab, "c")
  expect own_cuts(tab, "three") == "M100 0v100"
  press_all(tab, "c")
  expect own_cuts(tab, "three") == ""
  press_all(tab, "ctrl+z")
  expect own_cuts(tab, "three") == "M100 0v100"
  press_all(tab, "ctrl+shift+z")
  expect own_cuts(tab, "three") == ""
}

test "keys don't mark a cake that's being served" {
  tab = open_tab("/")
  press_all(tab, "3 right")
  solve_by_hints(tab)
  press_all(tab, "c i c h")
  wait_for_table()
  expect tab.is_visible("Little Loaf is served")
}

test "in a narrow window, the arrows still work when the lesson turns to another plan" {
  tab = open_tab("/")
  resize(tab, tablet)
  press_all(tab, "6 down down down down right right enter")
  wait_for_lesson_to_turn()
  expect tab.is_visible(board("four"))
  press_all(tab, "left")
  expect spoken(tab) == ["Edge right of row 3, column 1: no number, open."]
}

test "in a narrow window, a letter marks the plan that a hint has turned to" {
  tab = open_tab("/?cake=tray")
  resize(tab, tablet)
  press_all(tab, "3 right right right h")
  expect tab.is_visible(board("six"))
  press_all(tab, "c")
  expect tab.is_visible(board("six")) and own_cuts(tab, "six") == "M200 0v100"
}

test "a number key takes the cursor back from the plan under the mouse" {
  tab = open_tab("/?cake=tray")
  press_all(tab, "3")
  point(tab, "six", (2.0, 0.5))
  press_all(tab, "3 c")
  expect own_cuts(tab, "three") == "M200 0v100" and own_cuts(tab, "six") == ""
}

table Plan | key: Str {
  three    | "3"
  four     | "4"
  six      | "6"
}

// Each key that cuts should cut this plan and no other. It leaves the edge open again.
fn expect_keys_to_cut(tab: BrowserTab, plan: Str, keys: [Str]) {
  for key in keys {
    tab.press(key)
    expect own_cuts(tab, plan) == "M200 0v100"
    tab.press("ctrl+z")
    expect tab.is_disabled("Clear")
  }
}

type Turn = by_number | by_tab | by_hint

test "in a narrow window, keys work on the plan on show, however it was turned to" {
  set_time_limit(3m)
  tab = open_tab("/?cake=tray")
  resize(tab, tablet)
  press_all(tab, "3 right right right")
  for next in [Plan.four, Plan.three] {
    match each(Turn.by_number, Turn.by_tab, Turn.by_hint) {
      :by_number => tab.press(next.key)
      :by_tab => {
        tab.click("For {next.name}")
        expect_keys_to_cut(tab, next.name, ["c"])
        tab.focus(board(next.name))
      }
      :by_hint => tab.press("h")
    }

    [shown] = plans_on_show(tab) else panic("it should show one plan")
    expect tab.is_focused(board(shown))
    expect_keys_to_cut(tab, shown, ["c", "enter"])
  }
}

test "in a wide window, keys work on the plan that the keyboard or the mouse last went to" {
  set_time_limit(3m)
  tab = open_tab("/?cake=tray")
  press_all(tab, "3 right right right")
  for plan in [Plan.six, each(Plan.three, Plan.six)] {
    if each(true, false) { tab.press(plan.key) } else { point(tab, plan.name, (2.0, 0.5)) }
    expect_keys_to_cut(tab, plan.name, ["c", "enter"])
  }
}
