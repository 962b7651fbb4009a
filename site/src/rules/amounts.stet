// Facts about how much cake is in a part of it, for proofs. A part says for each square whether
// it's in.
import ./answer { have_same_cuts, is_cut_by, is_fair }
import ./cake { Cake, Portion }
import ./party { Party }
import ./regions { cherries_in, lie_within, stays_together }

pub spec fn labeled(labels: [Int], label: Int) -> [Bool] { labels.map(other => other == label) }

spec fn squares_of(part: [Bool]) -> Int {
  range_list(0, part.size).sum(square => if part[square] { 1 } else { 0 })
}

spec fn cherries_of(part: [Bool], cake: Cake) -> Int {
  require part.size == cake.squares.size

  range_list(0, part.size)
    .sum(square => if part[square] { cake.squares[square].cherries } else { 0 })
}

pub spec fn amounts_to(part: [Bool], portion: Portion, cake: Cake) -> Bool {
  part.size == cake.squares.size
    and portion.squares == squares_of(part)
    and portion.cherries == cherries_of(part, cake)
}

proof fn region_amounts_to(labels: [Int], label: Int, portion: Portion, cake: Cake) {
  require labels.size == cake.squares.size
  require portion.squares == labels.count(other => other == label)
  require portion.cherries == cherries_in(cake, labels, label)
  claim amounts_to(labeled(labels, label), portion, cake)
}

pub proof fn region_is_counted(labels: [Int], square: Int, portion: Portion, cake: Cake) {
  require 0 <= square < labels.size, amounts_to(labeled(labels, labels[square]), portion, cake)
  claim portion.squares == labels.count(other => other == labels[square])
  claim portion.cherries == cherries_in(cake, labels, labels[square])
  claim portion.squares > 0
}

pub proof fn piece_is_a_share(plan: [Int], square: Int, cake: Cake, party: Party) {
  require is_fair(plan, cake, party), 0 <= square < plan.size
  claim amounts_to(labeled(plan, plan[square]), cake.share(party), cake)

  region_amounts_to(plan, plan[square], cake.share(party), cake)
}

// A part of something is no more than it, and if it has as many squares, it's the whole thing.
pub proof fn part_is_no_more(part: [Bool], whole: [Bool], cake: Cake) {
  require part.size == cake.squares.size, whole.size == cake.squares.size
  require every square in 0..part.size { not part[square] or whole[square] }
  claim squares_of(part) <= squares_of(whole)
    and cherries_of(part, cake) <= cherries_of(whole, cake)
  claim if squares_of(part) == squares_of(whole) { part == whole }
}

pub proof fn parts_add_up(one: [Bool], other: [Bool], both: [Bool], cake: Cake) {
  require one.size == cake.squares.size, other.size == one.size, both.size == one.size
  require every square in 0..both.size {
    Int(both[square]) == Int(one[square]) + Int(other[square])
  }

  claim squares_of(both) == squares_of(one) + squares_of(other)
  claim cherries_of(both, cake) == cherries_of(one, cake) + cherries_of(other, cake)
}

// Counts the pieces in a part that splits none of them, by taking them away one at a time.
spec fn pieces_in(part: [Bool], plan: [Int], cake: Cake, party: Party) -> Int {
  require is_fair(plan, cake, party), part.size == plan.size
  require every a in 0..plan.size {
    every b in 0..plan.size { plan[a] != plan[b] or part[a] == part[b] }
  }

  decreases squares_of(part)
  claim squares_of(part) == result * cake.share(party).squares
  claim cherries_of(part, cake) == result * cake.share(party).cherries

  first = part.find(true) else return 0
  rest = range_list(0, part.size).map(square => part[square] and plan[square] != plan[first])
  proof piece_is_a_share(plan, first, cake, party)
  proof parts_add_up(labeled(plan, plan[first]), rest, part, cake)
  1 + pieces_in(rest, plan, cake, party)
}

// A region that splits no piece of a fair plan is a whole number of shares.
pub proof fn is_made_of_shares(
  labels: [Int],
  label: Int,
  portion: Portion,
  plan: [Int],
  cake: Cake,
  party: Party,
) {
  require is_fair(plan, cake, party), lie_within(plan, labels)
  require amounts_to(labeled(labels, label), portion, cake)

  spec share = cake.share(party)
  claim portion.squares == portion.squares / share.squares * share.squares
  claim portion.cherries == portion.squares / share.squares * share.cherries

  prove portion.squares / share.squares == pieces_in(labeled(labels, label), plan, cake, party)
}

// Pieces are all of one size, so a fair plan can't have all of another's cuts and more besides.
pub proof fn no_room_for_more_cuts(plan: [Int], other: [Int], cake: Cake, party: Party) {
  require is_fair(plan, cake, party), is_fair(other, cake, party)
  require every edge in cake.edges { not is_cut_by(plan, edge) or is_cut_by(other, edge) }
  claim have_same_cuts(plan, other, cake)

  stays_together(other, plan, cake, cake.edges.map(edge => not is_cut_by(other, edge)))

  // Each of the other's pieces lies within one of the plan's, and is as large, so it's all of it.
  prove every edge in cake.edges { is_cut_by(plan, edge) == is_cut_by(other, edge) } by {
    piece_is_a_share(plan, edge.first, cake, party)
    piece_is_a_share(other, edge.first, cake, party)
    part_is_no_more(labeled(other, other[edge.first]), labeled(plan, plan[edge.first]), cake)
  }
}
