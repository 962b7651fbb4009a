// The open cake, and its Undo. Every change that the player makes to it goes through `revise`.
import extra/undo
import ../bakery/menu { Dish, menu }
import ../play/attempt { Attempt }
import ../play/check { count_mistakes }
import ../rules/judge { judge }
import ../rules/party { Party }
import ../rules/sheet { Sheet }
import ../rules/warnings { numbers_to_ring }
import ./other_tabs
import ./remarks
import ./save

pub var dish = menu[0]
pub var attempt = Attempt(Sheet(menu[0].cake()), menu[0].level, false)

// The plan that was last touched.
pub var party = Party.three

var history = undo.History<Attempt>.new()

pub live sheet = @attempt.sheet
pub live feast = judge(@sheet)
pub live short_numbers = numbers_to_ring(@sheet)

pub live can_check = not @attempt.is_lesson and @feast is none and not @sheet.firm().is_blank()
pub live mistakes = count_mistakes(@sheet, @dish.level) else panic("a cake should have an answer")

pub live can_undo = @history.can_undo()
pub live can_redo = @history.can_redo()

pub fn open(chosen: Dish) {
  if chosen.id != @dish.id { @party = :three }
  @dish = chosen
  @attempt = save.progress.attempt_at(chosen, chosen.cake())
  @history.clear()
  remarks.hush()
  other_tabs.catch_up()
}

pub fn turn_to(chosen: Party) { @party = chosen }

// Makes a change as one step, which Undo takes back whole.
pub fn play(move: fn(edit Sheet)) {
  revise((next, steps) => steps.change(edit next, it => it.play(move)))
}

pub fn start_trial() { play(it => it.start_trial()) }

pub fn keep_trial() { play(it => it.keep_trial()) }

pub fn take_back() { play(it => it.take_back()) }

pub fn step_back() { revise((next, steps) => next.undo(edit steps)) }

pub fn step_forward() { revise((next, steps) => next.redo(edit steps)) }

pub fn start_over() {
  revise((next, steps) => steps.change(edit next, it => it.start_over()))
}

pub fn accept_help() { revise((next, _) => next.accept_help()) }

fn revise(change: fn(edit Attempt, edit undo.History<Attempt>)) {
  other_tabs.catch_up()

  var next = copy @attempt
  change(edit next, edit @history)
  if next == @attempt { return }
  if next.sheet != @sheet { remarks.hush() }
  @attempt = copy next
  save.record(@dish.id, next)
}

// This is the open cake as another tab has saved it.
pub fn take_in(take latest: Attempt) {
  // Help that's given there changes no marks, so it leaves Undo alone here.
  if latest.sheet != @sheet {
    @history.clear()
    remarks.hush()
  }

  @attempt = latest
}

// A count of slips is help that the player may not have asked for in this tab, so it isn't saved.
pub fn accept_help_unsaved() { @attempt.accept_help() }
