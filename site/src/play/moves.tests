import ../rules/helpers { between, cake_from, ice, numbered_drawing }

fn numbered_sheet() -> Sheet { Sheet(cake_from(numbered_drawing)) }

fn three_taps(take sheet: Sheet, edge: Int) -> List<Mark> {
  var seen = List<Mark>()
  for _ in 0..3 {
    cycle(edit sheet, :three, edge)
    seen.push(sheet.shown(:three, edge))
  }

  seen
}

test "taps go round the marks that a number allows" {
  var sheet = numbered_sheet()
  expect three_taps(sheet, between(sheet.cake, 1, 2)) == [:cut, :iced, :open]
  expect three_taps(sheet, between(sheet.cake, 0, 1)) == [:iced, :iced, :iced]

  two = between(sheet.cake, 2, 3)
  sheet.put(:three, two, :cut)
  sheet.put(:four, two, :iced)
  cycle(edit sheet, :three, two)
  expect sheet.is_carried(:three, two)
}

test "a stroke over a carried mark doesn't make it the player's own" {
  var sheet = numbered_sheet()
  edges = [between(sheet.cake, 1, 2), between(sheet.cake, 2, 3)]
  sheet.put(:six, edges[0], :cut)
  mark_along(edit sheet, :three, edges, :iced)
  sheet.put(:six, edges[0], :open)
  expect edges.map(edge => sheet.shown(:three, edge)) == [:open, :iced]
}

test "toggling a mark twice leaves the edge open" {
  var sheet = numbered_sheet()
  toggle(edit sheet, :four, 3, :iced)
  expect sheet.own(:four, 3) == :iced
  toggle(edit sheet, :four, 3, :iced)
  expect sheet.is_blank()
}

test "only a whole share can be finished" {
  var sheet = numbered_sheet()
  finish_piece(edit sheet, :four, 0)
  expect sheet.is_blank()

  ice(edit sheet, :four, [0, 4])
  finish_piece(edit sheet, :four, 0)
  cuts = [(1, 2), (1, 5), (4, 5), (4, 8)].map(((a, b)) => between(sheet.cake, a, b))
  expect Survey(sheet, :four).edges_marked(:cut) == cuts
}

type AnyEdge = Int where 0 <= it < 17
type AnySquare = Int where 0 <= it < 12
type Move = tap(AnyEdge) | key(AnyEdge, Mark) | stroke(List<AnyEdge>, Mark) | finish(AnySquare)

fn make_moves(edit sheet: Sheet, moves: [(Party, Move)]) {
  for (party, move) in moves {
    match move {
      :tap(edge) => cycle(edit sheet, party, edge)
      :key(edge, mark) => toggle(edit sheet, party, edge, mark)
      :stroke(edges, mark) => mark_along(edit sheet, party, edges.map(edge => Int(edge)), mark)
      :finish(square) => finish_piece(edit sheet, party, square)
    }
  }
}

test "no moves in a trial change a firm mark, or what Take back leaves" (
  before: List<(Party, Move)>,
  during: List<(Party, Move)>,
) {
  var firm = numbered_sheet()
  make_moves(edit firm, before)
  var sheet = copy firm
  sheet.start_trial()
  make_moves(edit sheet, during)
  for party in Party.all {
    for edge, mark in firm.layer(party) { expect mark == :open or sheet.shown(party, edge) == mark }
  }

  sheet.take_back()
  expect sheet == firm
}

test "on a blank cake, moves make the same marks in pencil" (moves: List<(Party, Move)>) {
  var firm = numbered_sheet(), sheet = numbered_sheet()
  sheet.start_trial()
  make_moves(edit firm, moves)
  make_moves(edit sheet, moves)
  sheet.keep_trial()
  expect sheet == firm
}
