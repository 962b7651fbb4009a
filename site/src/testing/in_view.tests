// What has to fit the window while a cake is being marked, for the tests in fitting/.
import test_tabs { BoundingBox, BrowserTab, css }
import ./screens { Screen, is_inside }

pub const smallest_square = 36.0

// Neighbors may overlap by this much, since their edges are rounded.
pub const shared_pixels = 0.5

pub const boards = ".board svg"
const first_board = ".party-card:first-child {boards}"

const essentials = "{boards}, .share, .party-card footer, .advice, .advice p, .shapes svg, button, .trial-tag, .slips"

// A square is 100 units of the board's drawing.
pub fn square_width(tab: BrowserTab) -> F64 {
  frame = tab.attribute(css(first_board), "viewBox") else panic("a board should have a frame")
  units = frame.split(' ').list()[2].to_float() else panic("its width should be a number")
  100.0 * tab.bounding_box(css(first_board)).width / units
}

// All of the essentials are in the window, and the boards are where they were.
pub fn expect_in_view(tab: BrowserTab, screen: Screen, boards_at_first: [BoundingBox]) {
  expect tab.bounding_boxes(css(essentials)).filter(box => not is_inside(box, screen)) == []
  expect tab.bounding_boxes(css(boards)) == boards_at_first
}

// Nothing covers the words, and they stay on their paper.
pub fn expect_words_to_be_clear(tab: BrowserTab) {
  paper = tab.bounding_box(css(".coach"))
  others = tab.bounding_boxes(css(".party-card, .masthead, button"))
  for words in tab.bounding_boxes(css(".advice p, .advice li, .shapes svg")) {
    expect not others.any(other => other.overlaps(words))
    expect words.y + words.height <= paper.y + paper.height
    expect words.x + words.width <= paper.x + paper.width
  }
}
