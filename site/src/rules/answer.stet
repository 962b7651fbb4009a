// What counts as an answer to a cake. Claims about the judge, the warnings and the solver are all
// stated in these words, which don't depend on any of their code.
import ./cake { Cake, Edge }
import ./marks { Mark }
import ./party { Party }
import ./regions { cherries_in, hold_together, stays_together }
import ./sheet { Sheet }

// For each square, the label of the piece that it's in.
pub type Plan = List<Int>

pub data Feast { three: Plan, four: Plan, six: Plan }

pub fn Feast.plan(self, party: Party) -> read Plan {
  claim if party == :three { result == @three }
  claim if party == :four { result == @four }
  claim if party == :six { result == @six }

  match party {
    :three => @three
    :four => @four
    :six => @six
  }
}

pub spec fn is_cut_by(plan: [Int], edge: Edge) -> Bool { plan[edge.first] != plan[edge.second] }

// Every piece is connected, and is exactly one guest's share of the squares and of the cherries.
pub spec fn is_fair(plan: [Int], cake: Cake, party: Party) -> Bool {
  plan.size == cake.squares.size
    and hold_together(plan, cake, cake.edges.map(edge => not is_cut_by(plan, edge)))
    and every piece in plan {
      plan.count(other => other == piece) * party.guests == cake.squares.size
        and cherries_in(cake, plan, piece) * party.guests == cake.cherries()
    }
}

// All three plans are fair, and each number is the count of those that cut its edge.
pub spec fn is_answer(feast: Feast, cake: Cake) -> Bool {
  is_fair(feast.three, cake, :three)
    and is_fair(feast.four, cake, :four)
    and is_fair(feast.six, cake, :six)
    and every edge in cake.edges {
      edge.number is none
        or edge.number == [feast.three, feast.four, feast.six].count(plan => is_cut_by(plan, edge))
    }
}

pub spec fn have_same_cuts(plan: [Int], other: [Int], cake: Cake) -> Bool {
  plan.size == cake.squares.size
    and other.size == plan.size
    and every edge in cake.edges { is_cut_by(plan, edge) == is_cut_by(other, edge) }
}

// Any other answer is this one, with its pieces under other labels.
pub spec fn is_only_answer(feast: Feast, cake: Cake) -> Bool {
  is_answer(feast, cake) and every other: Feast {
    if is_answer(other, cake) {
      have_same_cuts(feast.three, other.three, cake)
        and have_same_cuts(feast.four, other.four, cake)
        and have_same_cuts(feast.six, other.six, cake)
    }
  }
}

// An edge that's left open is never wrong.
pub spec fn is_right(mark: Mark, plan: [Int], edge: Edge) -> Bool {
  mark == :open or (mark == :cut) == is_cut_by(plan, edge)
}

pub spec fn are_right(marks: [(Int, Mark)], plan: [Int], cake: Cake) -> Bool {
  plan.size == cake.squares.size and every (at, mark) in marks {
    0 <= at < cake.edges.size and mark != :open and is_right(mark, plan, cake.edges[at])
  }
}

// Whether this is an answer, and every mark that the player has made agrees with it.
pub spec fn leads_to(sheet: Sheet, feast: Feast) -> Bool {
  is_answer(feast, sheet.cake) and every at, edge in sheet.cake.edges {
    is_right(sheet.marks[at].three, feast.three, edge)
      and is_right(sheet.marks[at].four, feast.four, edge)
      and is_right(sheet.marks[at].six, feast.six, edge)
  }
}

// Whether a plan is fair, and agrees with a mark for each edge.
pub spec fn fits_marks(plan: [Int], marks: [Mark], cake: Cake, party: Party) -> Bool {
  is_fair(plan, cake, party)
    and marks.size == cake.edges.size
    and every at, edge in cake.edges { is_right(marks[at], plan, edge) }
}

// A piece is connected, so a part of it that no uncut edge leads out of is the whole piece.
pub proof fn fills_its_piece(part: [Bool], square: Int, plan: [Int], cake: Cake, party: Party) {
  require is_fair(plan, cake, party), part.size == plan.size, 0 <= square < plan.size, part[square]
  require every edge in cake.edges {
    is_cut_by(plan, edge) or part[edge.first] == part[edge.second]
  }

  claim every other in 0..plan.size { plan[other] != plan[square] or part[other] }

  stays_together(
    plan,
    part.map(is_in => Int(is_in)),
    cake,
    cake.edges.map(edge => not is_cut_by(plan, edge)),
  )
}

// If the player's own marks are right, then so are those that the numbers carry.
pub proof fn carried_marks_are_right(sheet: Sheet, feast: Feast, party: Party) {
  require leads_to(sheet, feast)
  claim fits_marks(feast.plan(party), sheet.layer(party), sheet.cake, party)
}
