// A hint can be read while looking at the squares that it speaks of, even in a small window.
import test_tabs { BoundingBox, BrowserTab, css, open_tab, role }

with test_tabs

data Screen { width: Int, height: Int }

const small_phone = Screen { width: 360, height: 640 }
const phone_on_its_side = Screen { width: 800, height: 380 }

const smallest_square = 36.0

const boards = ".board svg"
const essentials = "{boards}, .share, .party-card footer, .advice, .advice p, .shapes svg, button"

fn open_in(screen: Screen, cake: Str) -> BrowserTab {
  tab = open_tab("/?cake={cake}")
  tab.resize(screen.width, screen.height)
  tab
}

fn is_inside(box: BoundingBox, screen: Screen) -> Bool {
  box.x >= 0.0
    and box.y >= 0.0
    and box.x + box.width <= F64(screen.width)
    and box.y + box.height <= F64(screen.height)
}

// A square is 100 units of the board's drawing.
fn square_width(tab: BrowserTab) -> F64 {
  frame = tab.attribute(css(boards), "viewBox") else panic("a board should have a frame")
  units = frame.split(' ').list()[2].to_float() else panic("its width should be a number")
  100.0 * tab.bounding_box(css(boards)).width / units
}

fn expect_in_view(tab: BrowserTab, screen: Screen, boards_at_first: [BoundingBox]) {
  expect tab.bounding_boxes(css(essentials)).filter(box => not is_inside(box, screen)) == []
  expect tab.bounding_boxes(css(boards)) == boards_at_first
}

test "on a small phone, every hint is in view with the board, which stays still" {
  set_time_limit(5m)
  screen = each(small_phone, phone_on_its_side)
  tab = open_in(screen, each("loaf", "battenberg", "wreath", "wedding"))
  expect tab.count(role(:tab)) == 3 and tab.count(css(".share")) == 1
  expect square_width(tab) >= smallest_square
  boards_at_first = tab.bounding_boxes(css(boards))
  expect_in_view(tab, screen, boards_at_first)
  while tab.is_enabled(css(".hint-button")) {
    tab.press("h")
    expect_in_view(tab, screen, boards_at_first)
  }
}
