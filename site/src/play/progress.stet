// The save, which is what's kept in the browser between visits. It has grown four times, and any
// older one still opens, with defaults for the fields that it lacks.
//
//     A save from          lacks the fields from this one on
//     before the list      changed
//     before trials        trials
//     before the switch    counts_slips
//     before rounds        rounds
import json { Json }
import ../bakery/menu { Dish }
import ../rules/cake { Cake }
import ../rules/judge { judge }
import ../rules/sheet { Sheet }
import ./attempt { Attempt }
import ./letters { read_marks, write_marks }

// Cakes are named by their dishes' ids. One that has been served stays so, even if it's cleared.
pub data Progress {
  // Only a version from before rounds writes this. See state/bookmark.
  last_opened: Text = "",
  marks: Map<Text, Text> = Map(),
  served: List<Text> = [],
  // The cakes whose marks have changed, with the latest last. It orders the list of fresh cakes.
  changed: List<Text> = [],
  // The firm marks of each cake that has a trial. `marks` has its pencil ones too.
  trials: Map<Text, Text> = Map(),
  // Whether each cake has had help.
  helped: Map<Text, Bool> = Map(),
  served_unaided: List<Text> = [],
  // The switch "Count my slips", which is for all cakes.
  counts_slips: Bool = false,
  // The name of each cake's round. See play/rounds.
  rounds: Map<Text, Text> = Map(),
}

Progress is Json

// Puts a cake's marks, trial and help in the save, and notes if it has been served.
pub fn Progress.record(edit self, id: Str, attempt: Attempt) {
  claim @marks.has(id) == not attempt.sheet.is_blank()
  claim @trials.has(id) == attempt.sheet.has_trial()
  claim @is_helped(id) == attempt.is_helped
  claim @counts_slips == old @counts_slips and identical(@rounds, old @rounds)
  claim @changed
    == if @marks.get(id) == (old @marks).get(id) {
      old @changed
    } else {
      (old @changed).filter(other => other != id) + [Text(id)]
    }

  // Marking one cake never costs another its marks or its trial, or any cake its having been
  // served.
  claim every other: Text { other == id or @marks.get(other) == (old @marks).get(other) }
  claim every other: Text {
    other == id or @trials.get(other) == (old @trials).get(other)
  }

  claim every other in old @served { @served.has(other) }

  // Nor does it change whether another has had help.
  claim every other: Text {
    other == id or @is_helped(other) == (old self).is_helped(other)
  }

  // "Served unaided" is given just for a solve that had no help, and is never taken away.
  spec is_earned = judge(attempt.sheet) is not none and not attempt.is_helped
  claim every other: Text {
    @served_unaided.has(other) == ((old @served_unaided).has(other) or (other == id and is_earned))
  }

  claim if is_earned { @served.has(id) }

  sheet = attempt.sheet
  marks: Text? = if sheet.is_blank() { none } else { write_marks(sheet.marks) }
  if marks != @marks.get(id) {
    @changed.retain(other => other != id)
    @changed.push(id)
  }

  set_or_remove(edit @marks, id, marks)
  set_or_remove(edit @trials, id, sheet.firm_in_trial.map(firm => write_marks(firm)))
  if judge(sheet) is not none and not @served.has(id) { @served.push(id) }
  if attempt.is_solved_unaided() and not @served_unaided.has(id) { @served_unaided.push(id) }
  @helped[id] = attempt.is_helped
}

// Nobody knows what help a cake had if it was started or served before trials, so it counts as
// helped.
fn Progress.is_helped(self, id: Str) -> Bool {
  @helped.get(id) else (@marks.has(id) or @served.has(id))
}

fn set_or_remove(edit texts: Map<Text, Text>, id: Str, take value: Text?) {
  if value is some(text) { texts[id] = text } else { _ = texts.swap_remove(id) }
}

pub fn Progress.attempt_at(self, dish: Dish, take cake: Cake) -> Attempt {
  spec is_from_before_trials =
    not @helped.has(dish.id) and (@marks.has(dish.id) or @served.has(dish.id))
  claim result.is_helped
    == (dish.level == :lesson or is_from_before_trials or @helped.get(dish.id) == true)

  Attempt(@sheet_for(dish.id, cake), dish.level, @is_helped(dish.id))
}

fn Progress.sheet_for(self, id: Str, take cake: Cake) -> Sheet {
  var sheet = Sheet(cake)
  if @trials.get(id) is some(firm) and read_marks(edit sheet, firm) { sheet.start_trial() }
  if @marks.get(id) is some(text) { _ = read_marks(edit sheet, text) }
  sheet
}
