// Where everything goes on the round table. Positions are in squares, for the cake, and angles are
// in radians, clockwise from the right.
import math { pi, tau }
import ../rules/cake { Cake, Portion }
import ../rules/groups { groups }
import ../rules/judge { separates }
import ./gesture { Point }

// One guest's piece. `radius` is that of a circle round `middle` that holds it all.
pub data Helping { squares: List<Int>, portion: Portion, middle: Point, radius: F64 }

// The seats go clockwise, from the first one that's past nine o'clock.
pub fn seat_angle(seat: Int, guests: Int) -> F64 { tau * (F64(seat) + 0.5) / F64(guests) - pi }

// The plan's pieces in the same order as the seats, so that none has far to go.
pub fn helpings(cake: Cake, plan: [Int]) -> List<Helping> {
  (pieces, _) = groups(cake, cake.edges.map(edge => not separates(plan, edge)))
  found = pieces.map(piece => measure(cake, piece.squares, piece.portion))
  center = Point { x: F64(cake.columns()) / 2.0, y: F64(cake.rows()) / 2.0 }
  bearing = found.map(helping => (helping.middle.y - center.y).atan2(helping.middle.x - center.x))
  bearing.sorted_indexes((a, b) => a < b).map(at => found[at])
}

fn measure(cake: Cake, squares: [Int], portion: Portion) -> Helping {
  columns = squares.map(square => cake.squares[square].column).sorted()
  rows = squares.map(square => cake.squares[square].row).sorted()
  middle = Point { x: halfway_across(columns), y: halfway_across(rows) }
  var radius = 0.0
  for square in squares {
    x = (F64(cake.squares[square].column) + 0.5 - middle.x).abs() + 0.5
    y = (F64(cake.squares[square].row) + 0.5 - middle.y).abs() + 0.5
    radius = max(radius, x.hypot(y))
  }

  Helping { squares, portion, middle, radius }
}

fn halfway_across(sorted: [Size]) -> F64 { F64(sorted[0] + sorted[sorted.size - 1] + 1) / 2.0 }
