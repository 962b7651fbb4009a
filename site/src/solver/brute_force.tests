// A slow and plain solver to check the real one against. It lists every fair plan for each party,
// and then tries them in combination. It shares no reasoning with the solver or the judge.
//
// A set of squares or of edges is a u64, with a bit for each.
import ../rules/cake { Cake }

fn bit(at: Int) -> u64 { u64(1) << at }

pub fn has(set: u64, at: Int) -> Bool { set & bit(at) != 0 }

type Lister { cake: Cake, beside: List<u64>, size: Int, cherries: Int, plans: List<u64> = [] }

// The edges that each fair plan cuts.
fn all_plans(cake: Cake, guests: Int) -> List<u64> {
  var beside = List.filled(cake.squares.size, u64(0))
  for edge in cake.edges {
    beside[edge.first] |= bit(edge.second)
    beside[edge.second] |= bit(edge.first)
  }

  var lister = Lister {
    cake,
    beside,
    size: cake.squares.size / guests,
    cherries: cake.cherries() / guests,
  }

  lister.share_out(bit(cake.squares.size) - 1, 0)
  lister.plans
}

fn Lister.share_out(edit self, left: u64, cuts: u64) {
  if left == 0 {
    @plans.push(cuts)
  } else {
    @grow(left, cuts, 0, bit(left.trailing_zeros()), left, 0)
  }
}

// Tries the piece with and without the next square that it could take.
fn Lister.grow(
  edit self,
  left: u64,
  cuts: u64,
  piece: u64,
  reachable: u64,
  undecided: u64,
  cherries: Int,
) {
  if cherries > @cherries { return }
  if piece.count_ones() == @size {
    if cherries == @cherries { @cut_off(left, cuts, piece) }
    return
  }

  if reachable & undecided == 0 or (piece | undecided).count_ones() < @size { return }
  next = (reachable & undecided).trailing_zeros()
  rest = undecided & ~bit(next)
  @grow(
    left,
    cuts,
    piece | bit(next),
    reachable | @beside[next],
    rest,
    cherries + @cake.squares[next].cherries,
  )
  @grow(left, cuts, piece, reachable, rest, cherries)
}

fn Lister.cut_off(edit self, left: u64, cuts: u64, piece: u64) {
  var all_cuts = cuts
  for at, edge in @cake.edges {
    (first, second) = (has(piece, edge.first), has(piece, edge.second))
    if first != second and edge.number == 0 { return }
    if first and second and edge.number == 3 { return }
    if first != second { all_cuts |= bit(at) }
  }

  @share_out(left & ~piece, all_cuts)
}

fn edges_numbered(cake: Cake, number: Int) -> u64 {
  var edges = u64(0)
  for at, edge in cake.edges {
    if edge.number == number { edges |= bit(at) }
  }

  edges
}

// Each solution is the cuts for three, four and six guests.
pub fn all_solutions(cake: Cake) -> List<List<u64>> {
  (ones, twos) = (edges_numbered(cake, 1), edges_numbered(cake, 2))
  (threes, fours, sixes) = (all_plans(cake, 3), all_plans(cake, 4), all_plans(cake, 6))
  var solutions = List<List<u64>>()
  for six in sixes {
    for four in fours {
      if six & four & ones != 0 or (six | four) & twos != twos { continue }
      needed = (ones & ~(six | four)) | (twos & (six ^ four))
      for three in threes {
        if three & (ones | twos) == needed { solutions.push([three, four, six]) }
      }
    }
  }

  solutions
}
