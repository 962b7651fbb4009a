// Reads each hint's words as a player would, and checks them against the marks on the plan. It
// shares no code with the solver or the survey.
import random
import ../bakery/menu { menu }
import ../rules/cake { Edge }
import ../rules/judge { judge }
import ../rules/marks { Mark }
import ../rules/party { Party }
import ../rules/sheet { Sheet }
import ./hint { Hint, find_hint, follow_hint }
import ./moves { finish_piece }

type Board { cherries: List<Int>, edges: List<Edge>, marks: List<Mark>, guests: Int }

fn board_of(sheet: Sheet, party: Party) -> Board {
  Board {
    cherries: sheet.cake.squares.map(square => Int(square.cherries)),
    edges: sheet.cake.edges,
    marks: sheet.layer(party),
    guests: party.guests,
  }
}

// How far these squares are over one share, in squares and in cherries.
fn Board.excess(self, squares: [Int]) -> (Int, Int) {
  (
    squares.size - @cherries.size / @guests,
    squares.sum(square => @cherries[square]) - @cherries.sum() / @guests,
  )
}

fn Board.ends_in(self, edge: Int, squares: [Int]) -> Int {
  Int(squares.has(@edges[edge].first)) + Int(squares.has(@edges[edge].second))
}

fn Board.edges_where(self, is_wanted: fn(Int) -> Bool) -> List<Int> {
  List.filled_by(@edges.size, edge => edge).filter(edge => is_wanted(edge))
}

fn Board.with_ends(self, squares: [Int], edge: Int) -> List<Int> {
  (first, second) = (@edges[edge].first, @edges[edge].second)
  (squares.list() + [Int(if squares.has(first) { second } else { first })].list()).sorted()
}

// All that can be reached from these squares by crossing the given edges.
fn Board.spread(self, start: [Int], crossable: [Int]) -> List<Int> {
  var squares = start.sorted()
  while crossable.first_where(edge => @ends_in(edge, squares) == 1) is some(edge) {
    squares = @with_ends(squares, edge)
  }

  squares
}

fn Board.iced_to(self, squares: [Int]) -> List<Int> {
  @spread(squares, @edges_where(edge => @marks[edge] == :iced))
}

fn Board.has_cut_in(self, squares: [Int]) -> Bool {
  not @edges_where(edge => @marks[edge] == :cut and @ends_in(edge, squares) == 2).is_empty()
}

// Each way to take in one more neighbor, with all that's iced to it.
fn Board.ways_to_grow(self, squares: [Int]) -> Set<List<Int>> {
  grown = @edges_where(edge => @ends_in(edge, squares) == 1)
    .map(edge => @iced_to(@with_ends(squares, edge)))
  Set.of(grown.filter(shape => not @has_cut_in(shape)))
}

fn Board.leaves_the_rest_fit(self, piece: [Int]) -> Bool {
  uncut = @edges_where(edge => @marks[edge] != :cut and @ends_in(edge, piece) != 1)
  every square in 0..@cherries.size {
    area = @spread([square], uncut)
    area.size % piece.size == 0
      and area.sum(other => @cherries[other]) * @cherries.size == area.size * @cherries.sum()
  }
}

fn Board.pieces_from(self, squares: [Int]) -> List<List<Int>> {
  var seen: List<List<Int>> = [squares.sorted()], next = 0
  while next < seen.size {
    (size, cherries) = @excess(seen[next])
    if size < 0 and cherries <= 0 {
      for shape in @ways_to_grow(copy seen[next]) {
        if not seen.has(shape) { seen.push(shape) }
      }
    }

    next += 1
  }

  seen.filter(shape => @excess(shape) == (0, 0) and @leaves_the_rest_fit(shape)).sorted()
}

// Whether the hint's marks are among those that a piece of this shape would need.
fn Board.is_outlined_by(self, hint: Hint, shape: [Int]) -> Bool {
  hint.marks.all(((edge, mark)) => @ends_in(edge, shape) == if mark == :cut { 1 } else { 2 })
}

// Whether the hint shows just two lots of icing, and cuts between them.
fn Board.is_parted_by(self, hint: Hint) -> Bool {
  edge = @edges[hint.marks[0].0]
  (one, other) = (@iced_to([edge.first]), @iced_to([edge.second]))
  (one + other).sorted() == hint.squares.sorted()
    and hint.marks.all(
      ((at, mark)) => mark == :cut and @ends_in(at, one) == 1 and @ends_in(at, other) == 1
    )
}

fn Board.bears_out(self, hint: Hint) -> Bool {
  (size, cherries) = @excess(hint.squares)
  is_one_patch = @iced_to([hint.squares[0]]) == hint.squares
  match hint.sentence {
    "These squares make exactly one share." =>
      size == 0 and cherries == 0 and @is_outlined_by(hint, hint.squares)
    "Icing already holds these squares together, so nothing can be cut between them." =>
      is_one_patch and hint.edges_to_get(:cut).is_empty() and @is_outlined_by(hint, hint.squares)
    "Together, these would be too big for one piece." => @is_parted_by(hint) and size > 0
    "Together, these would have too many cherries." => @is_parted_by(hint) and cherries > 0
    "Together, these would fill a piece, but with too few cherries." =>
      @is_parted_by(hint) and size == 0 and cherries < 0
    "There’s already a cut between these, so they’re in different pieces." =>
      @is_parted_by(hint) and @has_cut_in(hint.squares)
    "This is too small for a piece, and it has only one way to grow." => {
      ways = @ways_to_grow(hint.squares)
      is_one_patch
        and size < 0
        and ways.size == 1
        and hint.edges_to_get(:cut).is_empty()
        and ways.all(way => @is_outlined_by(hint, way))
    }
    else => {
      pieces = @pieces_from(hint.squares)
      sentence = if pieces.size == 1 {
        "This can grow into only one fair piece that leaves the rest fit to share."
      } else {
        "This can grow into only {pieces.size} fair pieces that leave the rest fit to share, and they all agree here."
      }

      is_one_patch
        and hint.sentence == sentence
        and hint.shapes.sorted() == pieces
        and pieces.all(piece => @is_outlined_by(hint, piece))
    }
  }
}

fn check_instructions(hint: Hint, sheet: Sheet) {
  how = hint.how_to_follow(sheet)
  var followed = copy sheet
  follow_hint(edit followed, hint)
  if how.contains("Tap the middle of one of them") {
    for square in hint.squares {
      var tapped = copy sheet
      finish_piece(edit tapped, hint.party, square)
      expect tapped == followed
    }
  } else {
    expect how.contains("Cut along") == hint.marks.any(((_, mark)) => mark == :cut)
    expect how.contains("to ice them") == hint.marks.any(((_, mark)) => mark == :iced)
  }

  expect how.contains("A number will carry")
    == Party.all.any(other => other != hint.party and followed.layer(other) != sheet.layer(other))
}

test "what a hint says is true of the plan, and doing as it says makes its marks" {
  set_time_limit(3m)
  var heard = Set<Text>(), rng = random.new(1)
  for dish in menu {
    var sheet = Sheet(dish.cake())
    while judge(sheet) is none {
      hint = find_hint(sheet, dish.level, Party.all[rng.below(3)]) else panic("it should have one")
      expect board_of(sheet, hint.party).bears_out(hint)
      check_instructions(hint, sheet)
      heard.add(if hint.shapes.size > 1 { "several shapes" } else { hint.sentence })

      // A player may make only one of the marks, which leaves loose ends to be pointed out.
      marks = if rng.chance(0.5) { hint.marks } else { hint.marks[..1].list() }
      follow_hint(edit sheet, Hint { ..hint, marks })
    }
  }

  expect heard.size == 9  // So every kind of reason has come up.
}
