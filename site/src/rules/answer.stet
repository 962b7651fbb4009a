// What counts as an answer to a cake. Claims about the judge, the warnings and the solver are all
// stated in these words, which don't depend on any of their code.
import ./cake { Cake, Edge }
import ./party { Party }
import ./regions { cherries_in, hold_together }

// For each square, the label of the piece that it's in.
pub type Plan = List<Int>

pub data Feast { three: Plan, four: Plan, six: Plan }

pub fn Feast.plan(self, party: Party) -> read Plan {
  claim if party == :three { result == @three }
  claim if party == :four { result == @four }
  claim if party == :six { result == @six }

  match party {
    :three => @three
    :four => @four
    :six => @six
  }
}

pub spec fn is_cut_by(plan: [Int], edge: Edge) -> Bool { plan[edge.first] != plan[edge.second] }

// Every piece is connected, and is exactly one guest's share of the squares and of the cherries.
pub spec fn is_fair(plan: [Int], cake: Cake, party: Party) -> Bool {
  plan.size == cake.squares.size
    and hold_together(plan, cake, cake.edges.map(edge => not is_cut_by(plan, edge)))
    and every piece in plan {
      plan.count(other => other == piece) * party.guests == cake.squares.size
        and cherries_in(cake, plan, piece) * party.guests == cake.cherries()
    }
}

// All three plans are fair, and each number is the count of those that cut its edge.
pub spec fn is_answer(feast: Feast, cake: Cake) -> Bool {
  is_fair(feast.three, cake, :three)
    and is_fair(feast.four, cake, :four)
    and is_fair(feast.six, cake, :six)
    and every edge in cake.edges {
      edge.number is none
        or edge.number == [feast.three, feast.four, feast.six].count(plan => is_cut_by(plan, edge))
    }
}
