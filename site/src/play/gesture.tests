import ../rules/helpers { cake_from, plain_drawing }

fn plain_cake() -> Cake { cake_from(plain_drawing) }

// The mark that a drag through these points makes, and the pairs of squares that it's between.
fn dragged(points: [(F64, F64)]) -> (Mark, List<(Int, Int)>) {
  var stroke = Stroke(Point { x: points[0].0, y: points[0].1 })
  for (x, y) in points { stroke.follow(Point { x, y }) }
  edges = stroke.edges(plain_cake()).map(at => plain_cake().edges[at])
  (stroke.mark(), edges.map(edge => (Int(edge.first), Int(edge.second))))
}

test "a tap means the nearest edge, unless it's well inside a square or by the rim" {
  expect spot_near(plain_cake(), Point { x: 1.1, y: 0.3 }) == Spot { x: 2, y: 1 }
  expect spot_near(plain_cake(), Point { x: 1.2, y: 0.9 }) == Spot { x: 3, y: 2 }
  expect spot_near(plain_cake(), Point { x: 1.3, y: 0.7 }) == Spot { x: 3, y: 1 }
  expect spot_near(plain_cake(), Point { x: 0.05, y: 0.5 }) == Spot { x: 1, y: 1 }
}

test "a shaky tap is still a tap" {
  expect dragged([(1.0, 0.5), (1.1, 0.65), (0.9, 0.4)]) == (:open, [])
}

test "the knife follows the lines round a corner, even from outside the cake" {
  expect dragged([(2.1, -0.2), (1.9, 1.0), (2.1, 2.1), (4.6, 1.9)])
    == (:cut, [(1, 2), (5, 6), (6, 10), (7, 11)])
}

test "icing follows the squares, and skips none when the pointer is quick" {
  expect dragged([(0.5, 0.5), (3.5, 0.6), (3.4, 1.5)]) == (:iced, [(0, 1), (1, 2), (2, 3), (3, 7)])
}

test "from the middle of an edge, going along it cuts and going across it ices" {
  expect dragged([(1.0, 0.5), (1.0, each(0.1, 0.9))]) == (:cut, [(0, 1)])
  expect dragged([(1.0, 0.5), (each(0.6, 1.4), 0.5)]) == (:iced, [(0, 1)])
}

test "going back over a stroke takes it back" {
  expect dragged([(0.5, 0.5), (3.5, 0.5), (1.5, 0.5)]) == (:iced, [(0, 1)])
}
