// Ties the red warnings to the judge.
import ./amounts { region_is_counted }
import ./answer { is_cut_by, is_fair }
import ./judge { fair_plan, is_drawn }
import ./party { Party }
import ./regions { cherries_in }
import ./sheet { Sheet }
import ./survey { Survey }

// Once a plan has been cut into pieces no bigger than a share, it passes or it has a warning. So a
// player is never left with what looks finished, and no reason why it isn't.
pub proof fn a_plan_is_never_refused_in_silence(sheet: Sheet, party: Party) {
  spec survey = Survey(sheet, party)

  require every area in survey.areas { area.portion.squares <= survey.share.squares }

  claim fair_plan(sheet, party) is not none or not survey.troubles().is_empty()

  if survey.looks_fine() {
    areas_are_a_fair_plan(survey)
    prove is_drawn(survey.area_of, sheet, party)
  }
}

// With no warning, each of those areas is one share, and has no cut inside it.
proof fn areas_are_a_fair_plan(survey: Survey) {
  require survey.looks_fine()
  require every area in survey.areas { area.portion.squares <= survey.share.squares }
  claim is_fair(survey.area_of, survey.cake, survey.party)
  claim every at, edge in survey.cake.edges {
    is_cut_by(survey.area_of, edge) == (survey.marks[at] == :cut)
  }

  (cake, plan) = (survey.cake, survey.area_of)
  prove every at, area in survey.areas { area.portion == survey.share } by {
    prove plan[area.squares[0]] == at
    region_is_counted(plan, area.squares[0], area.portion, cake)
  }

  prove every at, edge in cake.edges { is_cut_by(plan, edge) == (survey.marks[at] == :cut) } by {
    if not is_cut_by(plan, edge) { prove survey.areas[plan[edge.first]].inside.has(at) }
  }

  prove every square, piece in plan {
    plan.count(other => other == piece) == survey.share.squares
      and cherries_in(cake, plan, piece) == survey.share.cherries
  } by {
    region_is_counted(plan, square, survey.areas[piece].portion, cake)
  }

  prove survey.marks.map(mark => mark != :cut) == cake.edges.map(edge => not is_cut_by(plan, edge))
}
