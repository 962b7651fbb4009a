// Counts the player's mistakes, without giving away where they are.
import ../bakery/menu { Level }
import ../rules/answer { Feast, is_answer, is_right, leads_to }
import ../rules/judge { separates }
import ../rules/party { Party }
import ../rules/sheet { Sheet }
import ../solver/solve { solve }

// How many of the player's own firm marks are wrong.
pub fn count_mistakes(sheet: Sheet, level: Level) -> Int? {
  claim (result is none) == (solve(sheet.cake, level.effort) is none)
  claim every answer: Feast {
    if result is some(count) and is_answer(answer, sheet.cake) {
      count == wrong_marks(sheet.firm(), answer)
    }
  }

  // The player is never told that all is well when it isn't, or sent after a mistake that isn't
  // there.
  claim every answer: Feast {
    if result is some(count) and is_answer(answer, sheet.cake) {
      (count == 0) == leads_to(sheet.firm(), answer)
    }
  }

  answer = try solve(sheet.cake, level.effort)
  firm = sheet.firm()
  var count = 0
  for at, edge in firm.cake.edges {
    for party in [Party.three, Party.four, Party.six] {
      mark = firm.own(party, at)
      if mark != :open and (mark == :cut) != separates(answer.plan(party), edge) { count += 1 }
    }
  }

  count
}

spec fn wrong_marks(sheet: Sheet, answer: Feast) -> Int {
  require is_answer(answer, sheet.cake)

  range_list(0, sheet.marks.size).sum(at => wrong_marks_on(at, sheet, answer))
}

spec fn wrong_marks_on(at: Int, sheet: Sheet, answer: Feast) -> Int {
  require is_answer(answer, sheet.cake), 0 <= at < sheet.marks.size

  (marks, edge) = (sheet.marks[at], sheet.cake.edges[at])
  Int(not is_right(marks.three, answer.three, edge))
    + Int(not is_right(marks.four, answer.four, edge))
    + Int(not is_right(marks.six, answer.six, edge))
}
