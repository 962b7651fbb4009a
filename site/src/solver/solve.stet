// Solves a cake by deduction alone, without ever guessing.
import ../rules/amounts { no_room_for_more_cuts }
import ../rules/answer {
  Feast, are_right, carried_marks_are_right, have_same_cuts, is_answer, is_only_answer, leads_to,
}
import ../rules/cake { Cake }
import ../rules/judge { judge }
import ../rules/marks { Mark }
import ../rules/party { Party }
import ../rules/sheet { Sheet }
import ../rules/survey { Survey }
import ./glance { glance }
import ./shapes { ponder }
import ./step { Step, follow_from, forced_marks_follow }

// The cake's answer, if it can be deduced by picturing at most `max_effort` shapes at a time.
pub fn solve(cake: Cake, max_effort: Int) -> Feast? {
  claim if result is some(answer) { is_only_answer(answer, cake) }

  sheet = deduce(cake, max_effort)
  answer = try judge(sheet)
  prove every other: Feast {
    if is_answer(other, cake) {
      every party: Party { have_same_cuts(answer.plan(party), other.plan(party), cake) }
    }
  } by {
    prove every party: Party { have_same_cuts(answer.plan(party), other.plan(party), cake) } by {
      carried_marks_are_right(sheet, other, party)
      no_room_for_more_cuts(answer.plan(party), other.plan(party), cake, party)
    }
  }

  answer
}

// Whether every answer to the cake is still open to the sheet.
spec fn rules_nothing_out(sheet: Sheet, cake: Cake) -> Bool {
  sheet.cake == cake and every answer: Feast {
    if is_answer(answer, cake) { leads_to(sheet, answer) }
  }
}

// Makes every mark that can be deduced by picturing at most `max_effort` shapes at a time.
pub fn deduce(cake: Cake, max_effort: Int) -> Sheet {
  claim rules_nothing_out(result, cake)

  var sheet = Sheet(cake)
  loop {
    invariant rules_nothing_out(sheet, cake)

    before = copy sheet.marks
    for party in Party.all {
      for step in steps_for(sheet, party, max_effort) { make_marks(edit sheet, party, step.marks) }
    }

    if sheet.marks == before { return sheet }
  }
}

fn make_marks(edit sheet: Sheet, party: Party, marks: [(Int, Mark)]) {
  claim sheet.cake == old sheet.cake
  claim every answer: Feast {
    if leads_to(old sheet, answer) and are_right(marks, answer.plan(party), sheet.cake) {
      leads_to(sheet, answer)
    }
  }

  for (edge, mark) in marks { sheet.put(party, edge, mark) }
}

// The steps that can be seen at a glance, or if there are none, those that take some thought.
pub fn steps_for(sheet: Sheet, party: Party, max_effort: Int) -> List<Step> {
  claim every step in result {
    step.party == party and follow_from(step.marks, party, sheet)
  }

  survey = Survey(sheet, party)
  var steps = glance(survey)
  if steps.is_empty() { steps = ponder(survey, max_effort) }
  prove every step in steps { follow_from(step.marks, party, sheet) } by {
    forced_marks_follow(step.marks, survey, sheet)
  }

  steps
}
