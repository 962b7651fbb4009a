// The count of slips, which is Check's count kept on show.
import tab
import ./count_help
import ./game
import ./kitchen
import ./save

// While a cake bakes, the game still holds the last one, which is out of sight.
live is_in_view = tab.visible and not kitchen.is_baking

pub live count: Int? = if save.progress.counts_slips and game.can_check and @is_in_view {
  game.mistakes
} else {
  none
}

// The count gives away all that Check does. A file's tasks run before the page is drawn, so the
// help is noted before the count can be seen, however it came to be on show.
task note_as_help {
  run while @count is not none and not game.attempt.is_helped

  count_help.note_open_cake()
}

tested claim @count is none or game.attempt.is_helped
