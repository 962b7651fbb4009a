// Ties the red warnings to the judge.
import ./amounts { no_room_for_more_cuts, region_is_counted }
import ./answer { Feast, carried_marks_are_right, is_answer, is_cut_by, is_fair, leads_to }
import ./judge { fair_plan, is_all_drawn, is_drawn, unmet_numbers }
import ./party { Party }
import ./regions { cherries_in }
import ./sheet { Sheet }
import ./survey { Survey }

// If the plans are all fair, these numbers are what still keeps the cake from being served.
pub fn numbers_to_ring(sheet: Sheet) -> List<Int> {
  // A player whose marks all agree with an answer never sees a ring.
  claim every answer: Feast { not leads_to(sheet, answer) or result.is_empty() }

  // Three fair plans are either served or ringed.
  claim every feast: Feast {
    if is_all_drawn(feast, sheet)
        and is_fair(feast.three, sheet.cake, :three)
        and is_fair(feast.four, sheet.cake, :four)
        and is_fair(feast.six, sheet.cake, :six) {
      result.is_empty() == is_answer(feast, sheet.cake)
    }
  }

  three = fair_plan(sheet, :three) else return []
  four = fair_plan(sheet, :four) else return []
  six = fair_plan(sheet, :six) else return []

  // A fair plan with only right cuts has all of the answer's, so it leaves no number short.
  prove every answer: Feast { not leads_to(sheet, answer) or is_all_drawn(answer, sheet) } by {
    if leads_to(sheet, answer) {
      is_the_answers_plan(three, sheet, answer, :three)
      is_the_answers_plan(four, sheet, answer, :four)
      is_the_answers_plan(six, sheet, answer, :six)
    }
  }

  unmet = unmet_numbers(sheet)
  prove unmet.is_empty() or unmet.has(unmet[0])
  unmet
}

proof fn is_the_answers_plan(plan: [Int], sheet: Sheet, answer: Feast, party: Party) {
  require leads_to(sheet, answer), is_fair(plan, sheet.cake, party), is_drawn(plan, sheet, party)
  claim is_drawn(answer.plan(party), sheet, party)

  carried_marks_are_right(sheet, answer, party)
  no_room_for_more_cuts(plan, answer.plan(party), sheet.cake, party)
}

// Once a plan has been cut into pieces no bigger than a share, it passes or it has a warning. So a
// player is never left with what looks finished, and no reason why it isn't.
pub proof fn a_plan_is_never_refused_in_silence(sheet: Sheet, party: Party) {
  spec survey = Survey(sheet, party)

  require every area in survey.areas { area.portion.squares <= survey.share.squares }

  claim fair_plan(sheet, party) is not none or not survey.troubles().is_empty()

  if survey.looks_fine() {
    areas_are_a_fair_plan(survey)
    prove is_drawn(survey.area_of, sheet, party)
  }
}

// With no warning, each of those areas is one share, and has no cut inside it.
proof fn areas_are_a_fair_plan(survey: Survey) {
  require survey.looks_fine()
  require every area in survey.areas { area.portion.squares <= survey.share.squares }
  claim is_fair(survey.area_of, survey.cake, survey.party)
  claim every at, edge in survey.cake.edges {
    is_cut_by(survey.area_of, edge) == (survey.marks[at] == :cut)
  }

  (cake, plan) = (survey.cake, survey.area_of)
  prove every at, area in survey.areas { area.portion == survey.share } by {
    prove plan[area.squares[0]] == at
    region_is_counted(plan, area.squares[0], area.portion, cake)
  }

  prove every at, edge in cake.edges { is_cut_by(plan, edge) == (survey.marks[at] == :cut) } by {
    if not is_cut_by(plan, edge) { prove survey.areas[plan[edge.first]].inside.has(at) }
  }

  prove every square, piece in plan {
    plan.count(other => other == piece) == survey.share.squares
      and cherries_in(cake, plan, piece) == survey.share.cherries
  } by {
    region_is_counted(plan, square, survey.areas[piece].portion, cake)
  }
}
