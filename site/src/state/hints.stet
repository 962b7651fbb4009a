// Hint. The lesson always has one on show, and elsewhere one has to be asked for.
import ../play/hint { Hint, find_hint, follow_hint }
import ../rules/sheet { Sheet }
import ./game
import ./other_tabs
import ./remarks

data Asked { hint: Hint, sheet: Sheet }

var asked: Asked? = none

pub live current = if game.feast is not none {
  none
} else if game.attempt.is_lesson {
  find_hint(game.sheet, game.dish.level, game.party)
} else if game.attempt.is_helped {
  still_useful(@asked, game.sheet)
} else {
  // Clear has forgotten the help, so the hint mustn't stay to be followed for free.
  none
}

fn still_useful(request: read Asked?, sheet: Sheet) -> Hint? {
  given = try request
  given.hint.remainder(given.sheet, sheet)
}

// A hint that has lapsed doesn't come back with Undo.
task forget_lapsed {
  run while @asked is not none and @current is none

  @asked = none
}

// The first press shows a hint, and the second makes its marks.
pub fn advance() {
  // A hint for marks that another tab has since changed could take back the wrong trial.
  other_tabs.catch_up()

  if game.feast is not none { return }
  if @current is some(hint) {
    game.turn_to(hint.party)
    game.play(it => follow_hint(edit it, hint))
  } else {
    hint = find_hint(game.sheet, game.dish.level, game.party)
      else panic("a cake that isn't solved should have a next step")
    game.turn_to(hint.party)
    game.accept_help()
    remarks.hush()
    @asked = Asked { hint, sheet: game.sheet }
  }
}

pub fn put_away() { @asked = none }
