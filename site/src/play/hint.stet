// Finds the easiest thing that the player could do next, and says why it's right.
import ../bakery/menu { Level }
import ../rules/answer { Feast, are_right, is_answer, is_right, leads_to }
import ../rules/marks { Mark, is_possible }
import ../rules/party { Party }
import ../rules/sheet { Sheet }
import ../rules/survey { Survey }
import ../solver/solve { solve, steps_for }
import ../solver/step { Reason, Step, follow_from }
import ./mistakes { is_mistake }

// A mark of `:open` means that the player's mark there is wrong.
pub data Hint {
  party: Party,
  sentence: Text,
  marks: List<(Int, Mark)>,
  squares: List<Int> = [],
  shapes: List<List<Int>> = [],
  // The wrong mark is a firm one, so the trial has to be taken back first.
  takes_back: Bool = false,
}

// A wrong mark comes first, since anything that's deduced from it could be wrong too. For the same
// reason, a firm one comes before any in pencil.
pub fn find_hint(sheet: Sheet, level: Level, preferred: Party) -> Hint? {
  claim every answer: Feast {
    if result is some(hint) and is_answer(answer, sheet.cake) {
      if leads_to(sheet, answer) {
        are_right(hint.marks, answer.plan(hint.party), sheet.cake)
      } else if hint.takes_back {
        shows_a_mistake(hint, sheet.firm(), answer)
      } else {
        shows_a_mistake(hint, sheet, answer)
      }
    }
  }

  claim every answer: Feast {
    if result is some(hint) and is_answer(answer, sheet.cake) {
      hint.takes_back == (sheet.has_trial() and not leads_to(sheet.firm(), answer))
    }
  }

  claim if solve(sheet.cake, level.effort) is some(answer) and not leads_to(sheet, answer) {
    result is not none
  }

  // This is just how the baker solved it, so it works for every cake at this level.
  answer = try solve(sheet.cake, level.effort)
  if sheet.has_trial() and find_mistake(sheet.firm(), answer) is some(mistake) {
    return Hint { ..mistake, takes_back: true }
  }

  if find_mistake(sheet, answer) is some(mistake) { return mistake }
  step = try easiest_step(sheet, level, preferred)
  shapes = if step.reason is :few_shapes(found) { found } else { [] }
  Hint {
    party: step.party,
    sentence: explain(step.reason),
    marks: step.marks,
    squares: step.squares,
    shapes,
  }
}

spec fn shows_a_mistake(hint: Hint, sheet: Sheet, answer: Feast) -> Bool {
  require is_answer(answer, sheet.cake)

  hint.marks is [(at, :open)]
    and 0 <= at < sheet.marks.size
    and not is_right(sheet.own(hint.party, at), answer.plan(hint.party), sheet.cake.edges[at])
    and not sheet.is_firm_in_trial(hint.party, at)
    and can_be_cleared(sheet, hint.party, at)
}

// Rubbing the mark out leaves the edge free to take either. If the player has marked a number on
// all three plans, any two carry the third, so nothing could.
spec fn can_be_cleared(sheet: Sheet, party: Party, at: Int) -> Bool {
  require 0 <= at < sheet.marks.size

  (rubbed, number) = (sheet.marks[at].replacing(party, :open), sheet.cake.edges[at].number)
  (is_possible(rubbed, number, party, :cut) and is_possible(rubbed, number, party, :iced))
    or (number is not none and every plan: Party { sheet.own(plan, at) != :open })
}

spec fn is_right_up_to(count: Int, sheet: Sheet, party: Party, answer: Feast) -> Bool {
  require is_answer(answer, sheet.cake), count <= sheet.marks.size

  every at in 0..count {
    is_right(sheet.own(party, at), answer.plan(party), sheet.cake.edges[at])
  }
}

fn find_mistake(sheet: Sheet, answer: Feast) -> Hint? {
  proved require is_answer(answer, sheet.cake)
  proved require not sheet.has_trial() or leads_to(sheet.firm(), answer)
  claim (result is none) == leads_to(sheet, answer)
  claim if result is some(hint) { shows_a_mistake(hint, sheet, answer) and not hint.takes_back }

  for at, edge in sheet.cake.edges {
    invariant every party: Party { is_right_up_to(at, sheet, party, answer) }

    marks = sheet.marks[at]
    wrong = Party.all.filter(party => is_mistake(sheet, party, at, answer))

    // One wrong mark may carry another straight back, so it has to go first.
    party = wrong.first_where(
      party => marks.replacing(party, :open).shown(edge.number, party) == :open
    )
      else wrong.first()
      else continue
    sentence = if marks.get(party) == :cut {
      "This cut is a mistake."
    } else {
      "This icing is a mistake."
    }

    return Hint { party, sentence, marks: [(at, :open)] }
  }

  none
}

fn easiest_step(sheet: Sheet, level: Level, preferred: Party) -> Step? {
  claim if result is some(step) { follow_from(step.marks, step.party, sheet) }

  // The second is slack, since the count of shapes depends on the order that marks were made in.
  for effort in [level.effort, max(100, 10 * level.effort)] {
    steps = Party.all.flat_map(party => steps_for(sheet, party, effort))
    if steps.is_empty() { continue }
    return steps.min_by(step => (step.effort, step.reason != :whole_piece, step.party != preferred))
  }

  none
}

fn explain(reason: Reason) -> Text {
  match reason {
    :whole_piece => "These squares make exactly one share."
    :same_piece => "Icing already holds these squares together, so nothing can be cut between them."
    :cant_merge(:too_big) => "Together, these would be too big for one piece."
    :cant_merge(:too_many_cherries) => "Together, these would have too many cherries."
    :cant_merge(:too_few_cherries) =>
      "Together, these would fill a piece, but with too few cherries."
    :cant_merge(_) => "There’s already a cut between these, so they’re in different pieces."
    :one_way_out => "This is too small for a piece, and it has only one way to grow."
    :few_shapes([_]) => "This can grow into only one fair piece that leaves the rest fit to share."
    :few_shapes(shapes) => "This can grow into only {shapes.size} fair pieces that leave the rest fit to share, and they all agree here."
  }
}

pub fn follow_hint(edit sheet: Sheet, hint: Hint) {
  claim sheet.firm_in_trial == if hint.takes_back { none } else { old sheet.firm_in_trial }

  if hint.takes_back { sheet.take_back() }
  for (edge, mark) in hint.marks { sheet.put(hint.party, edge, mark) }
}

pub fn Hint.edges_to_get(self, wanted: Mark) -> List<Int> {
  @marks.filter_map(((edge, mark)) => if mark == wanted { edge } else { none })
}

pub fn Hint.how_to_follow(self, sheet: Sheet) -> Text {
  if @takes_back { return "It’s firm, so the trial must be taken back first." }
  if @marks.any(((_, mark)) => mark == :open) { return "Tap the ringed edge until it’s clear." }
  var parts = List<Text>()
  if Survey(sheet, @party).pieces().any(piece => piece.squares == @squares) {
    parts.push("Tap the middle of one of them to finish the piece.")
  } else {
    if not @edges_to_get(:cut).is_empty() { parts.push("Cut along the flashing lines.") }
    if not @edges_to_get(:iced).is_empty() {
      parts.push("Drag through the flashing squares to ice them together.")
    }
  }

  if @carries_over(sheet) { parts.push("A number will carry that to another plan.") }
  parts.join(" ")
}

// Whether following the hint would settle an edge on another plan too.
fn Hint.carries_over(self, sheet: Sheet) -> Bool {
  var followed = copy sheet
  follow_hint(edit followed, self)
  Party.all.any(
    other => other != @party
      and followed.layer(other).count(mark => mark == :open)
        < sheet.layer(other).count(mark => mark == :open)
  )
}

// What's left of a hint that was given for an earlier sheet. It lasts for as long as the player has
// done nothing but some of what it asks.
pub fn Hint.remainder(self, earlier: Sheet, now: Sheet) -> Hint? {
  // It asks for nothing new, and for nothing that's been done.
  claim if result is some(rest) {
    rest.party == @party
      and now.cake == earlier.cake
      and rest.takes_back == (@takes_back and now.has_trial())
      and not rest.marks.is_empty()
      and every (edge, mark) in rest.marks {
        @marks.has((edge, mark)) and now.own(@party, edge) != mark
      }
  }

  if earlier.cake != now.cake { return none }
  left = @marks.filter(((edge, mark)) => now.own(@party, edge) != mark)
  var expected = copy earlier
  done = Hint {
    ..self,
    marks: @marks.filter(mark => not left.has(mark)),
    takes_back: @takes_back and not now.has_trial(),
  }

  follow_hint(edit expected, done)
  if expected != now or left.is_empty() { return none }
  Hint { ..self, marks: left, takes_back: @takes_back and now.has_trial() }
}
