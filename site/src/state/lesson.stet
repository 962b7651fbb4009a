// Leads the player through the lesson.
import ./game
import ./hand
import ./hints

// A narrow screen shows one plan at a time, so the lesson turns to the one that it's talking about.
// It waits a moment, for the player to see what their move did.
task turn_to_hint {
  run while game.attempt.is_lesson
  restart on game.sheet

  if not game.sheet.is_blank() { await sleep(700ms) }
  await until not hand.is_dragging
  if hints.current is some(hint) { game.turn_to(hint.party) }
}
