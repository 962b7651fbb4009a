// Counts the player's mistakes, without giving away where they are.
import ../bakery/menu { Level }
import ../rules/answer { Feast, is_answer, is_only_answer, is_right, leads_to }
import ../rules/party { Party }
import ../rules/sheet { Sheet }
import ../solver/solve { solve }
import ./mistakes { is_mistake }

// How many of the player's own firm marks are wrong.
pub fn count_mistakes(sheet: Sheet, level: Level) -> Int? {
  claim (result is none) == (solve(sheet.cake, level.effort) is none)
  claim every answer: Feast {
    if result is some(count) and is_answer(answer, sheet.cake) {
      count == wrong_marks(sheet.marks.size, sheet.firm(), answer)
    }
  }

  // The player is never told that all is well when it isn't, or sent after a mistake that isn't
  // there.
  claim every answer: Feast {
    if result is some(count) and is_answer(answer, sheet.cake) {
      (count == 0) == leads_to(sheet.firm(), answer)
    }
  }

  answer = try solve(sheet.cake, level.effort)
  count_against(answer, sheet.firm())
}

fn count_against(answer: Feast, sheet: Sheet) -> Int {
  proved require is_only_answer(answer, sheet.cake)
  claim every other: Feast {
    if is_answer(other, sheet.cake) { result == wrong_marks(sheet.marks.size, sheet, other) }
  }

  claim every other: Feast {
    if is_answer(other, sheet.cake) { (result == 0) == leads_to(sheet, other) }
  }

  var count = 0
  for at in 0..sheet.marks.size {
    invariant count >= 0
    invariant every other: Feast {
      if is_answer(other, sheet.cake) { count == wrong_marks(at, sheet, other) }
    }

    invariant (count == 0) == every done in 0..at { wrong_marks_on(done, sheet, answer) == 0 }

    count += Party.all.count(party => is_mistake(sheet, party, at, answer))
  }

  count
}

// The wrong marks on the first `edges` edges, over all three plans.
spec fn wrong_marks(edges: Int, sheet: Sheet, answer: Feast) -> Int {
  require is_answer(answer, sheet.cake), 0 <= edges <= sheet.marks.size

  range_list(0, edges).sum(at => wrong_marks_on(at, sheet, answer))
}

spec fn wrong_marks_on(at: Int, sheet: Sheet, answer: Feast) -> Int {
  require is_answer(answer, sheet.cake), 0 <= at < sheet.marks.size

  (marks, edge) = (sheet.marks[at], sheet.cake.edges[at])
  Int(not is_right(marks.three, answer.three, edge))
    + Int(not is_right(marks.four, answer.four, edge))
    + Int(not is_right(marks.six, answer.six, edge))
}
