// A deduction of the kind that a person would make, with the reason for it.
import ../rules/answer { Feast, are_right, carried_marks_are_right, leads_to }
import ../rules/marks { Mark }
import ../rules/party { Party }
import ../rules/sheet { Sheet }
import ../rules/survey { Fault, Survey }

pub type Reason =
  // The squares are already a whole share.
  | whole_piece
  // Icing already holds the squares together, by way of other edges.
  | same_piece
  // The squares can't all be in one piece.
  | cant_merge(Fault)
  // The squares aren't a share yet, and have only one neighbor left to grow into.
  | one_way_out
  // The squares can only grow into these pieces, which all agree about some edges.
  | few_shapes(List<List<Int>>)

// `effort` is how many shapes a person would have to picture, which is 0 if the step can be seen at
// a glance.
pub data Step {
  party: Party,
  reason: Reason,
  squares: List<Int>,
  marks: List<(Int, Mark)>,
  effort: Int = 0,
}

// Whether these steps are about the survey's plan, and never guess.
pub spec fn are_sound(steps: [Step], survey: Survey) -> Bool {
  every step in steps { step.party == survey.party and survey.forces(step.marks) }
}

// Whether these marks are in every answer that the sheet could still end as.
pub spec fn follow_from(marks: [(Int, Mark)], party: Party, sheet: Sheet) -> Bool {
  opaque
  every answer: Feast {
    if leads_to(sheet, answer) { are_right(marks, answer.plan(party), sheet.cake) }
  }
}

pub proof fn forced_marks_follow(marks: [(Int, Mark)], survey: Survey, sheet: Sheet) {
  require survey.cake == sheet.cake, survey.marks == sheet.layer(survey.party), survey.forces(marks)
  claim follow_from(marks, survey.party, sheet)

  prove every answer: Feast {
    if leads_to(sheet, answer) { are_right(marks, answer.plan(survey.party), sheet.cake) }
  } by {
    carried_marks_are_right(sheet, answer, survey.party)
  }
}
