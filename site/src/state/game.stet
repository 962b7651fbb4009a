// The cake that's being worked on. Every change that the player makes to it goes through `revise`.
import page
import storage
import tab
import extra/undo
import ../bakery/menu { Dish, menu }
import ../play/attempt { Attempt }
import ../play/progress { Progress }
import ../rules/judge { judge }
import ../rules/party { Party }
import ../rules/sheet { Sheet }
import ../rules/warnings { numbers_to_ring }
import ./counts

pub var dish = menu[0]
pub var attempt = Attempt(Sheet(menu[0].cake()), menu[0].level, false)
pub live sheet = @attempt.sheet

// The plan that was last touched.
pub var party = Party.three

// A sentence about what the player just tried, which lasts until the marks change, or it has been
// read.
pub var remark: Text? = none

var history = undo.History<Attempt>.new()

live saved = storage.slot("cake-progress", Progress {}, on.outside_change: catch_up())

pub live progress = @saved.value
pub live is_unreadable = @saved.is_unreadable
pub live feast = judge(@sheet)
pub live short_numbers = numbers_to_ring(@sheet)

pub live can_undo = @history.can_undo()
pub live can_redo = @history.can_redo()

pub fn open(chosen: Dish) {
  if chosen.id != @dish.id { @party = :three }
  @dish = chosen
  @attempt = @progress.attempt_at(chosen, chosen.cake())
  @history.clear()
  @remark = none
  read_save_again()
}

// A tab that was frozen hasn't heard what the others saved. It would write over that, or leave it
// out of Cakes.
pub fn read_save_again() {
  @saved.read_again()
  take_in_counts()
}

// This comes before the tasks of the files that import this one, so a switch that has been turned
// off meanwhile shows no count.
task read_on_coming_into_view {
  run while tab.visible

  read_save_again()
}

// Takes in what another tab has done to this cake.
fn catch_up() {
  latest = @progress.attempt_at(@dish, @sheet.cake)

  // Help that's given there changes no marks, so it leaves Undo alone here.
  if latest.sheet != @sheet {
    @history.clear()
    @remark = none
  }

  @attempt = latest
  take_in_counts()
}

// The help that a count gave joins the save with this cake's next change.
fn take_in_counts() {
  if @progress.was_counted(@dish.id, counts.rounds_noted(@dish.id)) { @attempt.accept_help() }
}

pub fn note_count() {
  counts.note(@dish.id, @progress.round_of(@dish.id))
  @attempt.accept_help()
}

pub fn set_counts_slips(is_on: Bool) { @saved.change(it => it.counts_slips = is_on) }

pub fn turn_to(chosen: Party) { @party = chosen }

pub action tell(take sentence: Text) {
  restart if running

  @remark = sentence
  await sleep(8s)
  @remark = none
}

pub fn hush() { @remark = none }

// Makes a change as one step, which Undo takes back whole.
pub fn play(move: fn(edit Sheet)) {
  revise((next, steps) => steps.change(edit next, it => it.play(move)))
}

pub fn start_trial() { play(it => it.start_trial()) }

pub fn keep_trial() { play(it => it.keep_trial()) }

pub fn take_back() { play(it => it.take_back()) }

pub fn step_back() { revise((next, steps) => next.undo(edit steps)) }

pub fn step_forward() { revise((next, steps) => next.redo(edit steps)) }

pub fn start_over() {
  revise((next, steps) => steps.change(edit next, it => it.start_over()))
}

pub fn accept_help() { revise((next, _) => next.accept_help()) }

fn revise(change: fn(edit Attempt, edit undo.History<Attempt>)) {
  read_save_again()

  var next = copy @attempt
  change(edit next, edit @history)
  if next == @attempt { return }
  if next.sheet != @sheet { @remark = none }
  @attempt = copy next
  (id, new_round) = (copy @dish.id, page.uuid())
  @saved.change(it => {
    it.begin_round_if_blank(id, new_round)
    it.keep(id, next)
  })
}
