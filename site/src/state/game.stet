// The cake that's being worked on. Every change that the player makes to it goes through `revise`.
import storage
import extra/undo
import ../bakery/menu { Dish, menu }
import ../play/progress { Progress }
import ../rules/judge { judge }
import ../rules/party { Party }
import ../rules/sheet { Sheet }
import ../rules/warnings { numbers_to_ring }

pub var dish = menu[0]
pub var sheet = Sheet(menu[0].cake())

// The plan that was last touched.
pub var party = Party.three

// A sentence about what the player just tried, which lasts until the marks change, or it has been
// read.
pub var remark: Text? = none

var history = undo.History<Sheet>.new()

live saved = storage.slot("cake-progress", Progress {}, on.outside_change: catch_up())

pub live progress = @saved.value
pub live feast = judge(@sheet)
pub live short_numbers = numbers_to_ring(@sheet)

pub live can_undo = @history.can_undo()
pub live can_redo = @history.can_redo()

pub fn open(chosen: Dish) {
  if chosen.id != @dish.id { @party = :three }
  @dish = chosen
  @sheet = @progress.sheet_for(chosen.id, chosen.cake())
  @history.clear()
  @remark = none
  @saved.change(it => it.last_opened = copy chosen.id)
}

// A tab that was frozen hasn't heard what the others saved. It would write over that, or leave it
// out of Cakes.
pub fn read_save_again() { @saved.read_again() }

// Takes in what another tab has done to this cake.
fn catch_up() {
  latest = @progress.sheet_for(@dish.id, @sheet.cake)
  if latest == @sheet { return }
  @sheet = latest
  @history.clear()
  @remark = none
}

pub fn turn_to(chosen: Party) { @party = chosen }

pub action tell(take sentence: Text) {
  restart if running

  @remark = sentence
  await sleep(8s)
  @remark = none
}

pub fn hush() { @remark = none }

// Makes a change as one step, which Undo takes back whole. One that solves the cake does Keep too.
pub fn play(change: fn(edit Sheet)) {
  revise((marked, steps) => steps.change(edit marked, it => {
    change(edit it)
    if it.has_trial() and judge(it) is not none { it.keep_trial() }
  }))
}

pub fn start_trial() { play(it => it.start_trial()) }

pub fn keep_trial() { play(it => it.keep_trial()) }

pub fn take_back() { play(it => it.take_back()) }

pub fn step_back() { revise((marked, steps) => steps.undo(edit marked)) }

pub fn step_forward() { revise((marked, steps) => steps.redo(edit marked)) }

pub fn start_over() { play(it => it = Sheet(it.cake)) }

fn revise(change: fn(edit Sheet, edit undo.History<Sheet>)) {
  read_save_again()

  var marked = copy @sheet
  change(edit marked, edit @history)
  if marked == @sheet { return }
  @sheet = copy marked
  @remark = none
  id = copy @dish.id
  @saved.change(it => it.keep(id, marked))
}
