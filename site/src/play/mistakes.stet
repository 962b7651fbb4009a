// Which of the player's marks are wrong. Check counts these, and Hint points at one. Their claims
// use `is_right` instead, so that a slip here can't change both.
import ../rules/answer { Feast }
import ../rules/judge { separates }
import ../rules/party { Party }
import ../rules/sheet { Sheet }

pub fn is_mistake(sheet: Sheet, party: Party, edge: Int, answer: Feast) -> Bool {
  mark = sheet.own(party, edge)
  mark != :open and (mark == :cut) != separates(answer.plan(party), sheet.cake.edges[edge])
}
