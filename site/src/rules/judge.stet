// Decides whether the cake can be served. Only cuts count here, so an edge that's left open is
// treated as if it were iced.
import ./cake { Cake, Edge }
import ./marks { Mark }
import ./party { Party }
import ./regions { cherries_in, follows, hold_together, portion_of, regions }
import ./sheet { Sheet }

// For each square, the label of the piece that it's in.
pub type Plan = List<Int>

pub fn separates(plan: [Int], edge: Edge) -> Bool { plan[edge.first] != plan[edge.second] }

// Every piece is connected, and is exactly one guest's share of the squares and of the cherries.
spec fn is_fair(plan: [Int], cake: Cake, party: Party) -> Bool {
  plan.size == cake.squares.size
    and hold_together(plan, cake, cake.edges.map(edge => not separates(plan, edge)))
    and every piece in plan {
      plan.count(other => other == piece) * party.guests == cake.squares.size
        and cherries_in(cake, plan, piece) * party.guests == cake.cherries()
    }
}

// The plan's cuts are the ones that the player sees, no more and no fewer.
spec fn is_drawn(plan: [Int], sheet: Sheet, party: Party) -> Bool {
  plan.size == sheet.cake.squares.size and every at, edge in sheet.cake.edges {
    separates(plan, edge) == (sheet.shown(party, at) == :cut)
  }
}

// The pieces that one plan's cuts make, if they're fair.
pub fn fair_plan(sheet: Sheet, party: Party) -> Plan? {
  claim if result is some(plan) {
    is_fair(plan, sheet.cake, party) and is_drawn(plan, sheet, party)
  }

  // No fair plan is ever turned down.
  claim every plan: Plan {
    if is_fair(plan, sheet.cake, party) and is_drawn(plan, sheet, party) { result is not none }
  }

  cake = sheet.cake
  links = sheet.layer(party).map(mark => mark != :cut)
  plan = regions(cake, links)
  prove every other: Plan {
    if is_fair(other, cake, party) and is_drawn(other, sheet, party) {
      is_fair(plan, cake, party) and is_drawn(plan, sheet, party)
    }
  } by {
    labels_dont_matter(other, plan, sheet, party, links)
  }

  for at, edge in cake.edges {
    if not links[at] and not separates(plan, edge) { return none }
  }

  share = cake.share(party)
  if plan.any(piece => portion_of(cake, plan, piece) != share) { return none }
  plan
}

// If the cuts are those of a fair plan, the regions between them are its pieces under other labels.
proof fn labels_dont_matter(fair: [Int], found: [Int], sheet: Sheet, party: Party, links: [Bool]) {
  require links == sheet.layer(party).map(mark => mark != :cut)
  require follows(found, sheet.cake, links) and hold_together(found, sheet.cake, links)
  claim if is_fair(fair, sheet.cake, party) and is_drawn(fair, sheet, party) {
    is_fair(found, sheet.cake, party) and is_drawn(found, sheet, party)
  }

  if not (is_fair(fair, sheet.cake, party) and is_drawn(fair, sheet, party)) { return }
  cake = sheet.cake
  prove links == cake.edges.map(edge => not separates(fair, edge))
  prove follows(fair, cake, links)

  // Each labeling can serve as the other's paint, so they group the squares alike.
  prove every a in 0..fair.size {
    every b in 0..fair.size { (fair[a] == fair[b]) == (found[a] == found[b]) }
  }

  prove links == cake.edges.map(edge => not separates(found, edge))
  prove every a in 0..fair.size {
    cherries_in(cake, fair, fair[a]) == cherries_in(cake, found, found[a])
  }
}

pub data Feast { three: Plan, four: Plan, six: Plan }

pub fn Feast.plan(self, party: Party) -> read Plan {
  match party {
    :three => @three
    :four => @four
    :six => @six
  }
}

// The numbered edges that don't yet have all of their cuts.
pub fn unmet_numbers(sheet: Sheet) -> List<Int> {
  claim every at in 0..sheet.marks.size { result.has(at) == not is_met(sheet, at) }
  claim every at in result { 0 <= at < sheet.marks.size }

  sheet.cake.all_edges().filter(at => not is_met(sheet, at))
}

fn is_met(sheet: Sheet, edge: Int) -> Bool {
  number = sheet.cake.edges[edge].number else return true
  [Party.three, Party.four, Party.six].count(party => sheet.shown(party, edge) == :cut) == number
}

// The three plans, once they're all fair and agree with every number.
pub fn judge(sheet: Sheet) -> Feast? {
  claim if result is some(feast) {
    every party: Party {
      is_fair(feast.plan(party), sheet.cake, party) and is_drawn(feast.plan(party), sheet, party)
    }
  }

  claim if result is some(feast) {
    every edge in sheet.cake.edges {
      edge.number is none
        or edge.number == [feast.three, feast.four, feast.six].count(plan => separates(plan, edge))
    }
  }

  // A right answer is always served.
  spec are_all_met = every at in 0..sheet.marks.size { is_met(sheet, at) }
  spec are_all_fair = every party: Party { fair_plan(sheet, party) is not none }
  claim if are_all_met and are_all_fair { result is not none }

  if not unmet_numbers(sheet).is_empty() { return none }
  Feast {
    three: try fair_plan(sheet, :three),
    four: try fair_plan(sheet, :four),
    six: try fair_plan(sheet, :six),
  }
}
