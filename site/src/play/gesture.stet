// Turns the pointer's movements into marks, with no tool to choose. A drag along the grid's lines
// is the knife, and a drag through the squares is the icing bag.
import ../rules/cake { Cake }
import ../rules/marks { Mark }
import ./spot { Spot, edge_at }

// A position in squares from the cake's top left corner.
pub data Point { x: F64, y: F64 }

// The pointer is on a line if it's within this much of a square from it.
const line_reach = 0.24

// A press that moves less than this is a tap.
const tap_slack = 0.25

// A stroke steps on once the pointer is this far from its end. Being over a half, it doesn't
// flicker.
const step_distance = 0.62

// The edge or the square that a tap here would mean.
pub fn spot_near(cake: Cake, point: Point) -> Spot {
  middle = Spot { x: nearest_middle(point.x), y: nearest_middle(point.y) }
  (gap_x, gap_y) = (distance_to_line(point.x), distance_to_line(point.y))
  if min(gap_x, gap_y) > line_reach { return middle }
  line = if gap_x < gap_y {
    Spot { ..middle, x: nearest_line(point.x) }
  } else {
    Spot { ..middle, y: nearest_line(point.y) }
  }

  if edge_at(cake, line) is none { middle } else { line }
}

fn distance_to_line(position: F64) -> F64 { (position - position.round()).abs() }

fn nearest_line(position: F64) -> Int { 2 * position.round().to_int_clamped(-99, 99) }

fn nearest_middle(position: F64) -> Int { 2 * position.floor().to_int_clamped(-99, 99) + 1 }

// `path` goes from corner to corner for the knife, and from square to square for icing. It's empty
// for as long as the press could still be a tap.
pub type Stroke { pub readonly start: Point, path: List<Spot> = [] }

pub fn Stroke.new(start: Point) -> Stroke { Stroke { start } }

pub fn Stroke.is_tap(self) -> Bool { @path.is_empty() }

pub fn Stroke.mark(self) -> Mark {
  first = @path.first() else return :open
  if first.x % 2 == 0 { :cut } else { :iced }
}

// The edges that the knife has run along, or that the icing has crossed.
pub fn Stroke.edges(self, cake: Cake) -> List<Int> {
  var edges = List<Int>()
  for i in 1..@path.size {
    if edge_at(cake, @path[i - 1].halfway_to(@path[i])) is some(edge) { edges.push(edge) }
  }

  edges
}

pub fn Stroke.follow(edit self, point: Point) {
  if @path.is_empty() {
    if max((point.x - @start.x).abs(), (point.y - @start.y).abs()) < tap_slack { return }
    @path.push(anchor(@start, point))
  }

  // Going back over the last step takes it away.
  while step_toward(@path[@path.size - 1], point) is some(next) {
    if @path.get(@path.size - 2) == next {
      @path.truncate(@path.size - 1)
    } else {
      @path.push(next)
    }
  }
}

// The lane that a drag sets off in decides its tool. It begins a little behind the press, so that
// starting in the middle of an edge takes in that edge.
fn anchor(start: Point, toward: Point) -> Spot {
  (dx, dy) = (toward.x - start.x, toward.y - start.y)
  (behind, lane) = if dx.abs() >= dy.abs() {
    (Point { ..start, x: start.x - tap_slack * dx / dx.abs() }, start.y)
  } else {
    (Point { ..start, y: start.y - tap_slack * dy / dy.abs() }, start.x)
  }

  if distance_to_line(lane) <= line_reach {
    Spot { x: nearest_line(behind.x), y: nearest_line(behind.y) }
  } else {
    Spot { x: nearest_middle(behind.x), y: nearest_middle(behind.y) }
  }
}

fn step_toward(from: Spot, point: Point) -> Spot? {
  (dx, dy) = (point.x - F64(from.x) / 2.0, point.y - F64(from.y) / 2.0)
  if max(dx.abs(), dy.abs()) < step_distance { return none }
  if dx.abs() >= dy.abs() {
    return from.moved(if dx > 0.0 { 2 } else { -2 }, 0)
  }

  from.moved(0, if dy > 0.0 { 2 } else { -2 })
}
