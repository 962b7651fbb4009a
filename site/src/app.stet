import site
import ./rules/party { Party }
import ./state/game
import ./state/hand
import ./views/coach { Coach }
import ./views/masthead { Masthead }
import ./views/party_card { PartyCard }
import ./views/serving { Serving }

const config = site.Config { base: "./" }

// The finished plans stay in view for a moment before the table is laid.
var is_table_laid = false

task lay_table {
  restart on game.feast

  @is_table_laid = false
  if game.feast is none { return }
  await sleep(900ms)
  @is_table_laid = true
}

view Page() {
  <div class="page" on.keydown.escape={hand.cancel()}>
    <Masthead/>
    if @is_table_laid and game.feast is some(feast) {
      <Serving key={game.dish.id} feast={feast}/>
    } else {
      <main class="plans">
        for party in Party.all { <PartyCard sheet={hand.draft} party={party}/> }
      </main>
      <Coach/>
    }
  </div>
}
