// Hint, Check and the count of slips. The lesson always has a hint on show, and elsewhere one has
// to be asked for.
import tab
import ../play/check { count_mistakes }
import ../play/hint { Hint, find_hint, follow_hint }
import ../play/words { describe_check }
import ../rules/sheet { Sheet }
import ./count_help
import ./game
import ./hand
import ./kitchen
import ./other_tabs
import ./remarks
import ./save

data Asked { hint: Hint, sheet: Sheet }

var asked: Asked? = none

pub live is_lesson = game.dish.level == :lesson

pub live current = if game.feast is not none {
  none
} else if @is_lesson {
  find_hint(game.sheet, game.dish.level, game.party)
} else if game.attempt.is_helped {
  still_useful(@asked, game.sheet)
} else {
  // Clear has forgotten the help, so the hint mustn't stay to be followed for free.
  none
}

pub live can_check = not @is_lesson and game.feast is none and not game.sheet.firm().is_blank()

live mistakes =
  count_mistakes(game.sheet, game.dish.level) else panic("a cake should have an answer")

// While a cake bakes, the game still holds the last one, which is out of sight.
live is_in_view = tab.visible and not kitchen.is_baking

pub live slips: Int? = if save.progress.counts_slips and @can_check and @is_in_view {
  @mistakes
} else {
  none
}

// The count gives away all that Check does. A file's tasks run before the page is drawn, so the
// help is noted before the count can be seen, however it came to be on show.
task count_as_help {
  run while @slips is not none and not game.attempt.is_helped

  count_help.note_open_cake()
}

tested claim @slips is none or game.attempt.is_helped

fn still_useful(request: read Asked?, sheet: Sheet) -> Hint? {
  given = try request
  given.hint.remainder(given.sheet, sheet)
}

// A hint that has lapsed doesn't come back with Undo.
task forget_lapsed {
  run while @asked is not none and @current is none

  @asked = none
}

// A narrow screen shows one plan at a time, so the lesson turns to the one that it's talking about.
// It waits a moment, for the player to see what their move did.
task lead_lesson {
  run while @is_lesson
  restart on game.sheet

  if not game.sheet.is_blank() { await sleep(700ms) }
  await until not hand.is_dragging
  if @current is some(hint) { game.turn_to(hint.party) }
}

// The first press shows a hint, and the second makes its marks.
pub fn advance() {
  // A hint for marks that another tab has since changed could take back the wrong trial.
  other_tabs.catch_up()

  if game.feast is not none { return }
  if @current is some(hint) {
    game.turn_to(hint.party)
    game.play(it => follow_hint(edit it, hint))
  } else {
    hint = find_hint(game.sheet, game.dish.level, game.party)
      else panic("a cake that isn't solved should have a next step")
    game.turn_to(hint.party)
    game.accept_help()
    remarks.hush()
    @asked = Asked { hint, sheet: game.sheet }
  }
}

pub fn check() {
  other_tabs.catch_up()
  if not @can_check { return }
  game.accept_help()
  @asked = none
  remarks.tell(describe_check(@mistakes, game.sheet.has_trial()))
}
