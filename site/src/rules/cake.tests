fn row_of(count: Int) -> List<Square> { List.filled_by(count, column => Square { column, row: 0 }) }

test "a cake keeps the squares and the numbers that it's given" {
  cake = Cake.of(row_of(12), (first, _) => Number.of(first)) else panic("it should be a cake")
  expect cake.squares == row_of(12)
  expect cake.edges.size == 11
  expect cake.edges[3] == Edge { first: 3, second: 4, number: 3 }
  expect cake.edges[4] == Edge { first: 4, second: 5 }
}

test "two squares in one place are refused, even if their cherries differ" {
  var squares = row_of(12)
  for square in 0..6 { squares[square].cherries = 2 }
  expect Cake.of(squares, (_, _) => none) is not none
  squares[each(1, 11)].column = 0
  expect Cake.of(squares, (_, _) => none) is none
}
