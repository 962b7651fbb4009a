import site
import ./rules/party { Party }
import ./state/hand
import ./views/coach { Coach }
import ./views/masthead { Masthead }
import ./views/party_card { PartyCard }

const config = site.Config { base: "./" }

view Page() {
  <div class="page" on.keydown.escape={hand.cancel()}>
    <Masthead/>
    <main class="plans">
      for party in Party.all { <PartyCard sheet={hand.draft} party={party}/> }
    </main>
    <Coach/>
  </div>
}
