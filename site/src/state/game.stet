// The cake that's being worked on. Every change to its marks goes through `play`.
import extra/undo
import ../bakery/menu { menu }
import ../rules/drawing { read_cake }
import ../rules/party { Party }
import ../rules/sheet { Sheet }

pub var sheet = Sheet(read_cake(menu[0].drawing) else panic("a house cake should be readable"))

// The plan that was last touched.
pub var party = Party.three

// A sentence about what the player just tried, which lasts until the marks change.
pub var remark: Text? = none

var history = undo.History<Sheet>.new()

pub live can_undo = @history.can_undo()
pub live can_redo = @history.can_redo()

pub fn turn_to(chosen: Party) { @party = chosen }

pub fn tell(sentence: Str) { @remark = sentence }

// Makes a change as one step, which Undo takes back whole.
pub fn play(change: fn(edit Sheet)) {
  var changed = copy @sheet
  change(edit changed)
  if changed == @sheet { return }
  @history.record(replace(edit @sheet, changed))
  after_change()
}

pub fn step_back() {
  if @history.undo(edit @sheet) { after_change() }
}

pub fn step_forward() {
  if @history.redo(edit @sheet) { after_change() }
}

pub fn start_over() { play(it => it = Sheet(it.cake)) }

fn after_change() { @remark = none }
