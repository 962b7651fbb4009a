// Ties the red warnings to the judge.
import ./judge { fair_plan }
import ./party { Party }
import ./sheet { Sheet }
import ./survey { Survey }

// Once a plan has been cut into pieces no bigger than a share, it passes or it has a warning. So a
// player is never left with what looks finished, and no reason why it isn't.
pub proof fn a_plan_is_never_refused_in_silence(sheet: Sheet, party: Party) {
  spec survey = Survey(sheet, party)

  require every area in survey.areas { area.portion.squares <= survey.share.squares }

  claim fair_plan(sheet, party) is not none or not survey.troubles().is_empty()
}
