import site
import ./bakery/menu { menu }
import ./rules/drawing { read_cake }
import ./rules/party { Party }
import ./rules/sheet { Sheet }
import ./views/party_card { PartyCard }

const config = site.Config { base: "./" }

var sheet = Sheet(read_cake(menu[0].drawing) else panic("a house cake should be readable"))

view Page() {
  <div class="page">
    <header class="masthead">
      <h1>"More Guests for Cake"</h1>
    </header>
    <main class="plans">
      for party in Party.all { <PartyCard sheet={@sheet} party={party}/> }
    </main>
  </div>
}
