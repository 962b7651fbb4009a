// Cakes are written down as little drawings. A square is "." if it's bare, "o" if it has a cherry
// and "%" if it has two. An edge's number goes in the gap between its squares.
//
//     o1. %2o
//     2   1 0
//     . o3o .
import ./cake { Cake, Cherries, Number, Square }

const square_symbols = ".o%"

// Returns none if the drawing isn't of a cake that every party could share.
pub fn read_cake(drawing: Str) -> Cake? {
  lines = drawing.lines()
  var squares = List<Square>()
  for y in 0..lines.size by 2 {
    for x in 0..lines[y].size by 2 {
      if lines[y][x] == ' ' { continue }
      cherries = try Cherries.of(try square_symbols.find(lines[y][x]))
      squares.push(Square { column: x / 2, row: y / 2, cherries })
    }
  }

  Cake.of(squares, (first, second) => number_between(lines, squares[first], squares[second]))
}

fn number_between(lines: [Str], first: Square, second: Square) -> Number? {
  symbol = try lines[first.row + second.row].bytes.get(first.column + second.column)
  Number.of(try symbol.to_digit(10))
}

pub fn draw_cake(cake: Cake) -> Text {
  var lines = List.filled(2 * cake.rows() - 1, List.filled(2 * cake.columns() - 1, u8(' ')))
  for square in cake.squares {
    lines[2 * square.row][2 * square.column] = square_symbols[square.cherries]
  }

  for edge in cake.edges {
    number = edge.number else continue
    (first, second) = (cake.squares[edge.first], cake.squares[edge.second])
    lines[first.row + second.row][first.column + second.column] = '0' + u8(number)
  }

  lines.map(line => Text(line.trim_end().utf8_lossy())).join("\n")
}
