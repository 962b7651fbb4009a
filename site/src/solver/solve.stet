// Solves a cake by deduction alone, without ever guessing.
import ../rules/answer { Feast }
import ../rules/cake { Cake }
import ../rules/judge { judge }
import ../rules/party { Party }
import ../rules/sheet { Sheet }
import ../rules/survey { Survey }
import ./glance { glance }
import ./shapes { ponder }
import ./step { Step }

// The cake's answer, if it can be deduced by picturing at most `max_effort` shapes at a time.
pub fn solve(cake: Cake, max_effort: Int) -> Feast? { judge(deduce(cake, max_effort)) }

pub fn take_step(edit sheet: Sheet, step: Step) {
  for (edge, mark) in step.marks { sheet.put(step.party, edge, mark) }
}

// Makes every mark that can be deduced by picturing at most `max_effort` shapes at a time.
pub fn deduce(take cake: Cake, max_effort: Int) -> Sheet {
  var sheet = Sheet(cake)
  loop {
    before = copy sheet.marks
    for party in Party.all {
      for step in steps_for(sheet, party, max_effort) { take_step(edit sheet, step) }
    }

    if sheet.marks == before { return sheet }
  }
}

fn steps_for(sheet: Sheet, party: Party, max_effort: Int) -> List<Step> {
  survey = Survey(sheet, party)
  steps = glance(survey)
  if steps.is_empty() { ponder(survey, max_effort) } else { steps }
}
