import site
import ./rules/party { Party }
import ./state/hand
import ./views/coach { Coach }
import ./views/party_card { PartyCard }

const config = site.Config { base: "./" }

view Page() {
  <div class="page" on.keydown.escape={hand.cancel()}>
    <header class="masthead">
      <h1>"More Guests for Cake"</h1>
    </header>
    <main class="plans">
      for party in Party.all { <PartyCard sheet={hand.draft} party={party}/> }
    </main>
    <Coach/>
  </div>
}
