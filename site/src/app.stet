import site
import widgets/shortcuts

// Files' tasks run in the order of their imports. These two come first, so that a cake has opened
// and its count has become help before a hint is judged to have lapsed.
import ./state/kitchen
import ./state/slips
import ./state/bookmark
import ./state/check
import ./state/commands { commands, run }
import ./state/count_help
import ./state/doubles
import ./state/game
import ./state/hints
import ./state/lesson
import ./state/save
import ./views/coach { Coach }
import ./views/how_to_play { Premise }
import ./views/masthead { Masthead }
import ./views/oven { Oven }
import ./views/plans { Plans }
import ./views/serving { Serving }

const config = site.Config { base: "./" }

// The save is one value, so a tab that wrote it unasked could put an old copy over another tab's
// move. Only these write it, and each is something that the player does.
claim never uses Storage.set except [
  game.play,
  game.step_back,
  game.step_forward,
  game.start_over,
  save.set_counts_slips,
  hints.advance,
  check.tell_mistakes,
  // These two have keys of their own.
  bookmark.move_to_open_cake,
  count_help.write_note,
]

// The finished plans stay in view for a moment before the table is laid.
var is_table_laid = false

task lay_table {
  restart on game.feast

  @is_table_laid = false
  if game.feast is none { return }
  await sleep(900ms)
  @is_table_laid = true
}

view Page() {
  var listener = shortcuts.Listener()

  <div
    class="page"
    class.lesson={game.attempt.is_lesson}
    on.keydown={if @listener.press(event, commands) is some(action) { run(action) }}
  >
    <Masthead/>
    if kitchen.is_baking {
      <Oven/>
    } else if @is_table_laid and game.feast is some(feast) {
      <Serving key={game.dish.id} feast={feast}/>
    } else {
      if game.attempt.is_lesson { <Premise/> }
      <Plans/>
      <Coach/>
    }
  </div>
}
