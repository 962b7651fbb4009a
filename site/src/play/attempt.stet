// One go at a cake: its marks, and whether the player has had help with it.
import extra/undo { History }
import ../bakery/menu { Level }
import ../rules/judge { judge }
import ../rules/sheet { Sheet }

pub type Attempt {
  pub readonly sheet: Sheet,
  pub readonly is_helped: Bool,
  pub readonly is_lesson: Bool,
}
  claim @is_helped or not @is_lesson
  // Only starting over forgets help.
  claim every method except [start_over] { @is_helped or not old @is_helped }

pub fn Attempt.new(take sheet: Sheet, level: Level, is_helped: Bool) -> Attempt {
  claim result.sheet == sheet and result.is_lesson == (level == :lesson)
  claim result.is_helped == (is_helped or level == :lesson)

  Attempt { sheet, is_helped: is_helped or level == :lesson, is_lesson: level == :lesson }
}

pub fn Attempt.is_solved_unaided(self) -> Bool {
  claim result == (judge(@sheet) is not none and not @is_helped)

  not @is_helped and judge(@sheet) is not none
}

// A move that solves the cake does Keep too.
pub fn Attempt.play(edit self, move: fn(edit Sheet)) {
  claim @is_helped == old @is_helped
  claim not @sheet.has_trial() or judge(@sheet) is none

  move(edit @sheet)
  if @sheet.has_trial() and judge(@sheet) is not none { @sheet.keep_trial() }
}

pub fn Attempt.accept_help(edit self) {
  claim @is_helped and @sheet == old @sheet

  @is_helped = true
}

pub fn Attempt.start_over(edit self) {
  claim @sheet.is_blank() and not @sheet.has_trial() and @is_helped == @is_lesson

  @sheet = Sheet(@sheet.cake)
  @is_helped = @is_lesson
}

// Each step holds the help that there was then, so undoing a Clear brings it back.
pub fn Attempt.undo(edit self, edit history: History<Attempt>) {
  was_helped = @is_helped
  history.undo(edit self)
  if was_helped { @is_helped = true }
}

pub fn Attempt.redo(edit self, edit history: History<Attempt>) {
  was_helped = @is_helped
  history.redo(edit self)
  if was_helped { @is_helped = true }
}
