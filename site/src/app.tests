import test_tabs { css, open_tab }

with test_tabs

test "each party is told its share of the same cake" {
  tab = open_tab("/")
  expect tab.texts(css(".share")) == [
    "4 squares and 4 cherries each",
    "3 squares and 3 cherries each",
    "2 squares and 2 cherries each",
  ]
  board = "#board-{each("three", "four", "six")}"
  expect tab.count(css("{board} .cherry")) == 12
  expect tab.texts(css("{board} text")).join("") == "22211231201"
}

test "each number and cherry is drawn in its place" {
  drawing = [
    "o1.2o . o o",
    "           ",
    "o1o2%1o2%0.",
    "          1",
    "o2%2o3.2o1%",
    "2          ",
    "o % o o . o",
  ]
  tab = open_tab("/?cake=forest")
  for y, line in drawing {
    for x, symbol in line.bytes {
      place = "#board-four g[transform^='translate({50 * (x + 1)} {50 * (y + 1)})']"
      expect tab.texts(css("{place} text")).join("")
        == if symbol.is_digit() { "{Char(symbol)}" } else { "" }
      expect tab.count(css("{place} .cherry")) == (".o%".find(symbol) else 0)
    }
  }
}

test "the lesson states the rules, and any cake can open How to play" {
  tab = open_tab("/")
  expect tab.is_visible("A number")
  tab.visit("/?cake=tray")
  expect not tab.is_visible("A number")
  tab.click("How to play")
  expect tab.count(css(".example .number-badge.settled")) == 15
  tab.press("escape")
  expect tab.count(css("dialog")) == 0
}

test "How to play explains trials, Check and serving unaided, and lists their keys" {
  tab = open_tab("/?cake=tray")
  tab.click("How to play")
  terms = tab.texts(css(".how-to-play p strong"))
  expect terms == ["Try", "Keep", "Take back", "Check", "Hint", "served unaided"]
  tab.click("With a keyboard")
  keys = tab.texts(css(".how-to-play dl")).join(" ")
  expect ["Try T", "Keep K", "Take back B", "Check for mistakes M"].all(key => keys.contains(key))
  expect keys.contains("Turn the count of slips on or off S")
}

test "random clicks and keys don't break the page" {
  set_time_limit(3m)
  open_tab(each("/", "/?cake=cupcake")).run_random_steps(40)
}
