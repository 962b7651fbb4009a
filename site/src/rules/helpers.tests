import ./cake { Cake }
import ./drawing { read_cake }
import ./party { Party }
import ./sheet { Sheet }

pub fn cake_from(drawing: Str) -> Cake { read_cake(drawing) else panic("that isn't a cake") }

// The edge between two squares, which are counted from 0 in reading order.
pub fn between(cake: Cake, first: Int, second: Int) -> Int {
  cake.edges.find_where(edge => edge.first == first and edge.second == second)
    else panic("those squares don't touch")
}

// Cuts a plan along the borders between letters, which name each square's piece in reading order.
pub fn cut_into(edit sheet: Sheet, party: Party, pieces: Str) {
  letters = pieces.replace(" ", "")
  for at, edge in copy sheet.cake.edges {
    if letters[edge.first] != letters[edge.second] { sheet.put(party, at, :cut) }
  }
}

// Ices along a path of squares.
pub fn ice(edit sheet: Sheet, party: Party, path: [Int]) {
  for i in 1..path.size {
    edge = between(sheet.cake, min(path[i - 1], path[i]), max(path[i - 1], path[i]))
    sheet.put(party, edge, :iced)
  }
}

// Drawings that several files' tests use. Each has three rows of four squares and twelve cherries,
// so the party of three's share is four squares and four cherries.
pub const plain_drawing = "o o o o\n\no o o o\n\no o o o"

// The top row's edges are a 0, a 1 and a 2.
pub const numbered_drawing = "o0o1o2o\n\no o o o\n\no o o o"

// Four of its cherries are in the first two squares.
pub const lopsided_drawing = "% % o .\n\no o . .\n\no o o %"
