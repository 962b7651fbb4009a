import ./cake { Edge, Portion }

const sample = """
  o1. %2o
  2   1 0
  . o3o %

  % . o o
  """

test "a drawing gives the squares, their cherries and the numbers between them" {
  cake = read_cake(sample) else panic("it should be readable")
  expect (cake.columns(), cake.rows(), cake.edges.size) == (4, 3, 17)
  expect cake.squares.map(square => square.cherries) == [1, 0, 2, 1, 0, 1, 1, 2, 2, 0, 1, 1]
  expect cake.edges.filter(edge => edge.number is not none) == [
    Edge { first: 0, second: 1, number: 1 },
    Edge { first: 0, second: 4, number: 2 },
    Edge { first: 2, second: 3, number: 2 },
    Edge { first: 2, second: 6, number: 1 },
    Edge { first: 3, second: 7, number: 0 },
    Edge { first: 5, second: 6, number: 3 },
  ]
  expect cake.share(:three) == Portion { squares: 4, cherries: 4 }
  expect cake.share(:six) == Portion { squares: 2, cherries: 2 }
  expect draw_cake(cake) == sample
}

test "no edge crosses a hole" {
  ring = read_cake("o o o o\n\no     o\n\no     o\n\no o o o") else panic("it should be readable")
  expect (ring.squares.size, ring.edges.size) == (12, 12)
}

test "a cake that can't be shared equally is refused" {
  expect read_cake("") is none
  expect read_cake("% % % % % %") is none
  expect read_cake(sample.replace("%2", "o2")) is none
  expect read_cake(sample.replace("%2", "?2")) is none
}
