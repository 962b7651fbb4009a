import ../rules/helpers { cake_from }

test "the pieces are handed out clockwise, each measured for its plate" {
  cake = cake_from("o o o o\n\no o o o\n\no o o o")
  served = helpings(cake, [0, 0, 2, 2, 0, 0, 2, 2, 8, 8, 8, 8])
  expect served.map(helping => helping.squares) == [[0, 1, 4, 5], [2, 3, 6, 7], [8, 9, 10, 11]]
  expect served[1].middle == Point { x: 3.0, y: 1.0 }
  expect served.map(helping => helping.radius.to_fixed(2)) == ["1.41", "1.41", "2.06"]
}
