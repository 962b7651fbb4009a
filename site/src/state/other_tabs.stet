// Takes in what the player has done in other tabs.
import tab
import ./count_help
import ./game
import ./save

// A tab hears of the others' saves as they happen, unless it's frozen, and it never hears of their
// notes of counts. So what it holds may be stale.
//
// `game.open` and every move call this themselves, so an action that only makes a move needn't.
// Call it first in an action that looks at the marks or the save to decide what to do or to show,
// as Hint, Check, a tap on an edge and Cakes do.
pub fn catch_up() {
  save.read_again()
  count_help.take_in_notes()
}

// The save calls this whenever it finds that another tab has changed it.
pub fn take_in_save() {
  game.take_in(save.progress.attempt_at(game.dish, game.sheet.cake))
  count_help.take_in_notes()
}

// This comes before the tasks of the files that import the game, so a switch that has been turned
// off meanwhile shows no count.
task catch_up_on_coming_into_view {
  run while tab.visible

  catch_up()
}
