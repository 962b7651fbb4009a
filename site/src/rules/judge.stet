// Decides whether the cake can be served. Only cuts count here, so an edge that's left open is
// treated as if it were iced.
import ./answer { Feast, Plan, is_answer, is_cut_by, is_fair }
import ./cake { Edge }
import ./marks { Mark }
import ./party { Party }
import ./regions { cherries_in, follows, hold_together, portion_of, regions, stays_together }
import ./sheet { Sheet }

pub fn separates(plan: [Int], edge: Edge) -> Bool { plan[edge.first] != plan[edge.second] }

// The plan's cuts are the ones that the player sees, no more and no fewer.
pub spec fn is_drawn(plan: [Int], sheet: Sheet, party: Party) -> Bool {
  plan.size == sheet.cake.squares.size and every at, edge in sheet.cake.edges {
    is_cut_by(plan, edge) == (sheet.shown(party, at) == :cut)
  }
}

pub spec fn is_all_drawn(feast: Feast, sheet: Sheet) -> Bool {
  is_drawn(feast.three, sheet, :three)
    and is_drawn(feast.four, sheet, :four)
    and is_drawn(feast.six, sheet, :six)
}

// The pieces that one plan's cuts make, if they're fair.
pub fn fair_plan(sheet: Sheet, party: Party) -> Plan? {
  claim if result is some(plan) {
    is_fair(plan, sheet.cake, party) and is_drawn(plan, sheet, party)
  }

  // No fair plan is ever turned down.
  claim every plan: Plan {
    if is_fair(plan, sheet.cake, party) and is_drawn(plan, sheet, party) { result is not none }
  }

  cake = sheet.cake
  links = sheet.layer(party).map(mark => mark != :cut)
  plan = regions(cake, links)
  prove every other: Plan {
    if is_fair(other, cake, party) and is_drawn(other, sheet, party) {
      is_fair(plan, cake, party) and is_drawn(plan, sheet, party)
    }
  } by {
    labels_dont_matter(other, plan, sheet, party, links)
  }

  for at, edge in cake.edges {
    if not links[at] and not separates(plan, edge) { return none }
  }

  share = cake.share(party)
  if plan.any(piece => portion_of(cake, plan, piece) != share) { return none }
  plan
}

// If the cuts are those of a fair plan, the regions between them are its pieces under other labels.
proof fn labels_dont_matter(fair: [Int], found: [Int], sheet: Sheet, party: Party, links: [Bool]) {
  require links == sheet.layer(party).map(mark => mark != :cut)
  require follows(found, sheet.cake, links) and hold_together(found, sheet.cake, links)
  claim if is_fair(fair, sheet.cake, party) and is_drawn(fair, sheet, party) {
    is_fair(found, sheet.cake, party) and is_drawn(found, sheet, party)
  }

  if not (is_fair(fair, sheet.cake, party) and is_drawn(fair, sheet, party)) { return }
  cake = sheet.cake
  prove links == cake.edges.map(edge => not is_cut_by(fair, edge))

  // Each labeling can serve as the other's paint, so they group the squares alike.
  proof stays_together(fair, found, cake, links)
  proof stays_together(found, fair, cake, links)

  prove links == cake.edges.map(edge => not is_cut_by(found, edge))
  prove every a in 0..fair.size {
    cherries_in(cake, fair, fair[a]) == cherries_in(cake, found, found[a])
  }
}

// The numbered edges that don't yet have all of their cuts.
pub fn unmet_numbers(sheet: Sheet) -> List<Int> {
  claim every at, edge in sheet.cake.edges {
    result.has(at) == (edge.number is some(number) and cuts_shown(sheet, at) < number)
  }

  claim every at in result { 0 <= at < sheet.marks.size }

  sheet.cake.all_edges().filter(at => not is_met(sheet, at))
}

spec fn cuts_shown(sheet: Sheet, edge: Int) -> Int {
  Int(sheet.shown(:three, edge) == :cut)
    + Int(sheet.shown(:four, edge) == :cut)
    + Int(sheet.shown(:six, edge) == :cut)
}

fn is_met(sheet: Sheet, edge: Int) -> Bool {
  number = sheet.cake.edges[edge].number else return true
  Party.all.count(party => sheet.shown(party, edge) == :cut) == number
}

// The three plans, once they're all fair and agree with every number.
pub fn judge(sheet: Sheet) -> Feast? {
  claim if result is some(feast) { is_answer(feast, sheet.cake) and is_all_drawn(feast, sheet) }

  // A right answer is always served.
  claim every feast: Feast {
    if is_answer(feast, sheet.cake) and is_all_drawn(feast, sheet) { result is not none }
  }

  unmet = unmet_numbers(sheet)
  if not unmet.is_empty() {
    // An answer has as many cuts on this edge as its number says, so the sheet doesn't show one.
    prove unmet.has(unmet[0])
    return none
  }

  Feast {
    three: try fair_plan(sheet, :three),
    four: try fair_plan(sheet, :four),
    six: try fair_plan(sheet, :six),
  }
}
