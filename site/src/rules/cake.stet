// A cake is a set of squares on a grid. Squares and edges are named by their places in its lists.
import ./party { Party, common_multiple }

pub type Cherries = Int where 0 <= it <= 2

// How many of the three plans cut along an edge.
pub type Number = Int where 0 <= it <= 3

pub data Square { column: Size, row: Size, cherries: Cherries = 0 }

// The line between two squares. The second is to the right of the first, or below it.
pub data Edge { first: Size, second: Size, number: Number? = none }

// An amount of cake.
pub data Portion { squares: Int, cherries: Int }

pub fn Portion.plus(self, other: Portion) -> Portion {
  Portion { squares: @squares + other.squares, cherries: @cherries + other.cherries }
}

pub type Cake { pub readonly squares: List<Square>, pub readonly edges: List<Edge> }
  claim @squares.size > 0
  // There's an edge wherever two squares share a side, and nowhere else.
  claim every edge in @edges { is_real(edge, @squares) }
  claim every first in 0..@squares.size {
    every second in 0..@squares.size { is_listed(first, second, @squares, @edges) }
  }
  // No square is listed twice, and nor is any edge.
  claim every later in 0..@squares.size {
    every earlier in 0..later { not is_same_place(@squares[earlier], @squares[later]) }
  }
  claim are_in_order(@edges)
  // Every party can share it with nothing left over.
  claim @squares.size % common_multiple == 0
  claim @squares.sum(square => square.cherries) % common_multiple == 0

fn is_just_before(first: Square, second: Square) -> Bool {
  spec across = second.column - first.column
  spec down = second.row - first.row
  claim result == (across >= 0 and down >= 0 and across + down == 1)

  (first.row == second.row and second.column - first.column == 1)
    or (first.column == second.column and second.row - first.row == 1)
}

fn is_same_place(first: Square, second: Square) -> Bool {
  first.row == second.row and first.column == second.column
}

// Saved marks name an edge by its place in the list, so the order matters too.
spec fn are_in_order(edges: [Edge]) -> Bool {
  every later in 0..edges.size {
    every earlier in 0..later {
      comes_before(edges[earlier], edges[later].first, edges[later].second)
    }
  }
}

spec fn comes_before(edge: Edge, first: Int, second: Int) -> Bool {
  edge.first < first or (edge.first == first and edge.second < second)
}

spec fn is_real(edge: Edge, squares: [Square]) -> Bool {
  edge.first < squares.size
    and edge.second < squares.size
    and is_just_before(squares[edge.first], squares[edge.second])
}

spec fn is_listed(first: Int, second: Int, squares: [Square], edges: [Edge]) -> Bool {
  not is_just_before(squares[first], squares[second])
    or edges.any(edge => edge.first == first and edge.second == second)
}

// Returns none if two squares are in one place, or if some party couldn't share the squares and
// their cherries equally.
pub fn Cake.of(squares: [Square], number_between: fn(Int, Int) -> Number?) -> Cake? {
  claim if result is some(cake) { cake.squares == squares }
  claim if result is some(cake) {
    every edge in cake.edges { edge.number == number_between(edge.first, edge.second) }
  }

  spec are_apart = every a in 0..squares.size {
    every b in 0..a {
      squares[a].row != squares[b].row or squares[a].column != squares[b].column
    }
  }

  spec can_be_shared = every party: Party {
    squares.size % party.guests == 0 and squares.sum(square => square.cherries) % party.guests == 0
  }

  claim (result is not none) == (squares.size > 0 and are_apart and can_be_shared)

  if squares.is_empty() or squares.size % common_multiple != 0 { return none }
  if squares.sum(square => square.cherries) % common_multiple != 0 { return none }
  for at, square in squares {
    if squares[..at].any(earlier => is_same_place(earlier, square)) { return none }
  }

  var edges = List<Edge>()
  for first in 0..squares.size {
    for second in 0..squares.size {
      invariant every edge in edges { is_real(edge, squares) and comes_before(edge, first, second) }
      invariant every edge in edges { edge.number == number_between(edge.first, edge.second) }
      invariant are_in_order(edges)
      invariant every a in 0..first {
        every b in 0..squares.size { is_listed(a, b, squares, edges) }
      }

      if is_just_before(squares[first], squares[second]) {
        edges.push(Edge { first, second, number: number_between(first, second) })
      }
    }
  }

  Cake { squares, edges }
}

pub fn Cake.columns(self) -> Int { @squares.map(square => square.column + 1).max() else 0 }

pub fn Cake.rows(self) -> Int { @squares.map(square => square.row + 1).max() else 0 }

pub fn Cake.cherries(self) -> Int {
  claim result == @squares.map(square => square.cherries).sum()

  @squares.sum(square => square.cherries)
}

pub fn Cake.all_squares(self) -> List<Int> { List.filled_by(@squares.size, square => square) }

pub fn Cake.all_edges(self) -> List<Int> { List.filled_by(@edges.size, edge => edge) }

pub fn Cake.edges_within(self, squares: [Int]) -> List<Int> {
  @all_edges().filter(at => squares.has(@edges[at].first) and squares.has(@edges[at].second))
}

// What each guest at this party is due.
pub fn Cake.share(self, party: Party) -> Portion {
  claim result.squares * party.guests == @squares.size
  claim result.cherries * party.guests == @cherries()

  Portion { squares: @squares.size / party.guests, cherries: @cherries() / party.guests }
}
