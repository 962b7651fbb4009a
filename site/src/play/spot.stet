// Places on a cake, counted in half squares from its top left corner. So the middle of a square has
// two odd coordinates, a corner has two even ones, and the middle of an edge has one of each.
import ../rules/cake { Cake }

pub data Spot { x: Int, y: Int }

pub fn square_spot(cake: Cake, square: Int) -> Spot {
  Spot { x: 2 * cake.squares[square].column + 1, y: 2 * cake.squares[square].row + 1 }
}

pub fn edge_spot(cake: Cake, edge: Int) -> Spot {
  square_spot(cake, cake.edges[edge].first).halfway_to(square_spot(cake, cake.edges[edge].second))
}

pub fn square_at(cake: Cake, spot: Spot) -> Int? {
  for square in 0..cake.squares.size {
    if square_spot(cake, square) == spot { return square }
  }

  none
}

pub fn edge_at(cake: Cake, spot: Spot) -> Int? {
  for edge in 0..cake.edges.size {
    if edge_spot(cake, edge) == spot { return edge }
  }

  none
}

// The next square or edge in a direction, past any corners and holes.
pub fn next_spot(cake: Cake, from: Spot, x: Int, y: Int) -> Spot? {
  for distance in 1..2 * max(cake.columns(), cake.rows()) {
    spot = from.moved(distance * x, distance * y)
    if is_on_cake(cake, spot) { return spot }
  }

  none
}

pub fn is_on_cake(cake: Cake, spot: Spot) -> Bool {
  square_at(cake, spot) is not none or edge_at(cake, spot) is not none
}

pub fn Spot.moved(self, x: Int, y: Int) -> Spot { Spot { x: @x + x, y: @y + y } }

pub fn Spot.halfway_to(self, other: Spot) -> Spot {
  Spot { x: (@x + other.x) / 2, y: (@y + other.y) / 2 }
}
