import site
import widgets/shortcuts
import ./play/words { describe_spot }
import ./rules/party { Party }
import ./state/commands { commands, run }
import ./state/game
import ./state/hand
import ./state/hints
import ./views/coach { Coach }
import ./views/help { Premise }
import ./views/masthead { Masthead }
import ./views/party_card { PartyCard }
import ./views/serving { Serving }

const config = site.Config { base: "./" }

// The finished plans stay in view for a moment before the table is laid.
var is_table_laid = false

task lay_table {
  restart on game.feast

  @is_table_laid = false
  if game.feast is none { return }
  await sleep(900ms)
  @is_table_laid = true
}

view Page() {
  var listener = shortcuts.Listener()

  <div
    class="page"
    on.keydown={if @listener.press(event, commands) is some(action) { run(action) }}
  >
    <Masthead/>
    if @is_table_laid and game.feast is some(feast) {
      <Serving key={game.dish.id} feast={feast}/>
    } else {
      if hints.is_lesson { <Premise/> }
      <main class="plans">
        for party in Party.all { <PartyCard sheet={hand.draft} party={party}/> }
      </main>
      <Coach/>
      <p id="cursor-words" class="sr-only" aria-live="polite">
        if hand.pointed is some(spot) { {describe_spot(game.sheet, hand.pointed_party, spot)} }
      </p>
    }
  </div>
}
