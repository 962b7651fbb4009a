// The three plans. They're side by side if there's room, and otherwise behind tabs.
import widgets/tabs
import ../play/words { describe_spot }
import ../rules/party { Party }
import ../state/game
import ../state/hand
import ../state/screen
import ./party_card { PartyCard }
import ./party_tabs { PartyTabs }

pub view Plans() {
  task start_afresh {
    restart on game.dish.id

    hand.let_go()
  }

  <main class.narrow={screen.is_narrow}>
    <div class="switcher" class.sr-only={not screen.is_narrow}>
      <PartyTabs
        id="plans"
        sheet={hand.draft}
        selected={game.party}
        on.select={game.turn_to(value)}
      />
    </div>
    <tabs.Panel id="plans" class="plans on-{game.party.name}" tabindex="-1">
      // One card shows each plan in turn, so that its board keeps the focus.
      if screen.is_narrow {
        <PartyCard sheet={hand.draft} party={game.party}/>
      } else {
        for party in Party.all { <PartyCard sheet={hand.draft} party={party}/> }
      }
    </tabs.Panel>
    <p id="cursor-words" class="sr-only" aria-live="polite">
      if hand.pointed is some(spot) { {describe_spot(game.sheet, hand.pointed_party, spot)} }
    </p>
  </main>
}
