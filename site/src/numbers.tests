// How the numbers look on a phone.
import test_tabs { BrowserTab, css }
import ./testing/player { drag, tap }
import ./testing/screens { Screen, grown, open_in }

with test_tabs

const phone = Screen { width: 390, height: 800 }

test "every number is at least two pixels clear of every cherry" {
  tab = open_in(phone, each("wedding", "forest"))
  cherries = tab.bounding_boxes(css(".board .cherry, .board .stalk"))
  for number in tab.bounding_boxes(css(".board .number-badge")) {
    expect not cherries.any(cherry => cherry.overlaps(grown(number, 2.0)))
  }
}

fn number_at(x: Int, y: Int) -> Text { ".board g[transform='translate({x} {y})'] .number-badge" }

fn rim_widths(tab: BrowserTab, number: Str) -> List<Text> {
  ["three", "four", "six"].map(
    party => tab.attribute(css("{number} .party-{party}"), "stroke-width") else "missing"
  )
}

test "a number's rim is thick for a cut, thin while undecided, and gone for icing" {
  tab = open_in(phone, "tray")
  (one, two) = (number_at(100, 50), number_at(400, 50))
  expect rim_widths(tab, one) == ["3", "3", "3"]
  tap(tab, "three", (4.0, 0.5))
  tab.click("For six")
  drag(tab, "six", [(0.5, 0.5), (1.5, 0.5)])
  expect rim_widths(tab, two) == ["8", "3", "3"] and rim_widths(tab, one) == ["3", "3", "0"]
}

test "the rim's parts are on the left for three, on top for four and on the right for six" {
  tab = open_in(phone, "tray")
  number = number_at(100, 50)
  disc = tab.bounding_box(css("{number} circle"))
  parts = ["three", "four", "six"].map(party => tab.bounding_box(css("{number} .party-{party}")))
  (three, four, six) = (parts[0], parts[1], parts[2])
  (x, y) = (disc.x + disc.width / 2.0, disc.y + disc.height / 2.0)
  expect three.x + three.width / 2.0 < x - 3.0 and six.x + six.width / 2.0 > x + 3.0
  expect four.y + four.height < y and four.x < x < four.x + four.width
}
