// The cake that's being worked on. Every change to its marks goes through `play`.
import storage
import extra/undo
import ../bakery/menu { Dish, menu }
import ../play/progress { Progress }
import ../rules/judge { fair_plan, judge, unmet_numbers }
import ../rules/party { Party }
import ../rules/sheet { Sheet }

pub var dish = menu[0]
pub var sheet = Sheet(menu[0].cake())

// The plan that was last touched.
pub var party = Party.three

// A sentence about what the player just tried, which lasts until the marks change, or it has been
// read.
pub var remark: Text? = none

var history = undo.History<Sheet>.new()

live saved = storage.slot("cake-progress", Progress {}, on.outside_change: catch_up())

pub live progress = @saved.value
pub live feast = judge(@sheet)

// If the plans are all fair, these numbers are what still keeps the cake from being served.
pub live short_numbers = if Party.all.all(plan => fair_plan(@sheet, plan) is not none) {
  unmet_numbers(@sheet)
} else {
  []
}

pub live can_undo = @history.can_undo()
pub live can_redo = @history.can_redo()

task fade_remark {
  run while @remark is not none
  restart on @remark

  await sleep(8s)
  @remark = none
}

pub fn open(chosen: Dish) {
  if chosen.id != @dish.id { @party = :three }
  @dish = chosen
  @sheet = @progress.sheet_for(chosen.id, chosen.cake())
  @history.clear()
  @remark = none
  @saved.change(it => it.last_opened = copy chosen.id)
}

// Takes in the marks that another tab has made on this cake.
fn catch_up() {
  latest = @progress.sheet_for(@dish.id, @sheet.cake)
  if latest == @sheet { return }
  @sheet = latest
  @history.clear()
  @remark = none
}

pub fn turn_to(chosen: Party) { @party = chosen }

pub fn tell(sentence: Str) { @remark = sentence }

pub fn hush() { @remark = none }

// Makes a change as one step, which Undo takes back whole.
pub fn play(change: fn(edit Sheet)) {
  var changed = copy @sheet
  change(edit changed)
  if changed == @sheet { return }
  @history.record(replace(edit @sheet, changed))
  after_change()
}

pub fn step_back() {
  if @history.undo(edit @sheet) { after_change() }
}

pub fn step_forward() {
  if @history.redo(edit @sheet) { after_change() }
}

pub fn start_over() { play(it => it = Sheet(it.cake)) }

fn after_change() {
  @remark = none
  (id, marked) = (copy @dish.id, copy @sheet)
  @saved.change(it => it.keep(id, marked))
}
