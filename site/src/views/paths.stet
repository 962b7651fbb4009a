// SVG paths for the parts of a cake. A square is 100 units wide.
import math { tau }
import ../play/spot { Spot, edge_spot, square_spot }
import ../rules/cake { Cake }

pub const square_size = 100

// The room round a cake, in which a cut can be started from outside it.
pub const margin = 30

// How much of the cake's side shows below its top.
pub const thickness = 22

// Icing is drawn as boxes this far from the middles of its squares, and a thick stroke rounds it
// off.
const icing_reach = 24

pub fn x_of(spot: Spot) -> Int { spot.x * square_size / 2 }

pub fn y_of(spot: Spot) -> Int { spot.y * square_size / 2 }

pub fn frame_width(cake: Cake) -> Int { cake.columns() * square_size + 2 * margin }

pub fn frame_height(cake: Cake) -> Int { cake.rows() * square_size + 2 * margin + thickness }

pub fn frame(cake: Cake) -> Text {
  "{-margin} {-margin} {frame_width(cake)} {frame_height(cake)}"
}

fn box(from: Spot, to: Spot, reach: Int) -> Text {
  "M{x_of(from) - reach} {y_of(from) - reach}H{x_of(to) + reach}V{y_of(to) + reach}H{x_of(from) - reach}Z"
}

pub fn squares_path(cake: Cake, squares: [Int]) -> Text {
  squares
    .map(square => box(square_spot(cake, square), square_spot(cake, square), square_size / 2))
    .join("")
}

// Diagonal stripes that run on from one square into the next.
pub fn hatching_path(cake: Cake, squares: [Int]) -> Text {
  var path = ""
  for square in squares {
    corner = square_spot(cake, square).moved(-1, -1)
    path.add("M{x_of(corner)} {y_of(corner)}m25 0l-25 25m0 50l75-75m25 25l-75 75m50 0l25-25")
  }

  path
}

// A line along each edge.
pub fn edges_path(cake: Cake, edges: [Int]) -> Text {
  var path = ""
  for edge in edges {
    middle = edge_spot(cake, edge)
    path.add(
      if middle.x % 2 == 0 {
        "M{x_of(middle)} {y_of(middle.moved(0, -1))}v{square_size}"
      } else {
        "M{x_of(middle.moved(-1, 0))} {y_of(middle)}h{square_size}"
      }
    )
  }

  path
}

// Two little crosses on each edge, one on either side of where its number would be.
pub fn stitches_path(cake: Cake, edges: [Int]) -> Text {
  var path = ""
  for edge in edges {
    middle = edge_spot(cake, edge)
    for along in [-30, 30] {
      (x, y) = if middle.x % 2 == 0 { (0, along) } else { (along, 0) }
      path.add("M{x_of(middle) + x} {y_of(middle) + y}m-7-7l14 14m0-14l-14 14")
    }
  }

  path
}

// Icing over each edge and its two squares, which also covers any corner that it goes all round.
pub fn icing_path(cake: Cake, edges: [Int]) -> Text {
  middles = edges.map(edge => edge_spot(cake, edge))
  var path = ""
  for edge in edges {
    (from, to) =
      (square_spot(cake, cake.edges[edge].first), square_spot(cake, cake.edges[edge].second))
    around_corner = [from.moved(1, 0), from.moved(0, 1), from.moved(2, 1), from.moved(1, 2)]
    path.add(
      box(
        from,
        if around_corner.all(spot => middles.has(spot)) { from.moved(2, 2) } else { to },
        icing_reach,
      )
    )
  }

  path
}

// The thirds go clockwise from the bottom, so they're on the left, on top and on the right.
pub fn third_of_circle(third: Int, radius: F64) -> Text {
  "M{round_circle(third, radius)}A{radius} {radius} 0 0 1 {round_circle(third + 1, radius)}"
}

fn round_circle(thirds: Int, radius: F64) -> Text {
  angle = F64(thirds) * tau / 3.0
  "{(-radius * angle.sin()).to_fixed(2)} {(radius * angle.cos()).to_fixed(2)}"
}
