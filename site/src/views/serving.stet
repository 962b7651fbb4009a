// The reward for a solved cake: each party comes in turn and is served.
import icons { Icon }
import widgets/tabs
import ../play/moves { fully_iced }
import ../play/seating { helpings }
import ../play/words { describe_portion }
import ../rules/answer { Feast }
import ../rules/party { Party }
import ../state/game
import ../state/kitchen
import ./guest { Guest, Portrait }
import ./party_tabs { PartyTabs }
import ./tea_table { Course, TeaTable }

pub view Serving(feast: Feast) {
  var party = Party.three
  var course = Course.whole

  // The parties follow one another until the player picks one.
  var is_touring = true
  live pieces = helpings(game.sheet.cake, feast.plan(@party))

  task serve {
    restart on @party

    @course = :whole
    await sleep(1200ms)
    @course = :cut
    await sleep(1s)
    @course = :served
    await sleep(3s)
    if @is_touring and Party.all.get(Int(@party) + 1) is some(next) { @party = next }
  }

  fn pick(chosen: Party) {
    @is_touring = false
    if chosen == @party { return }
    @party = chosen
    @course = :whole
  }

  <main class="serving" tabindex="-1" autofocus>
    <tabs.Panel id="serving" class="stage">
      <TeaTable
        key={@party}
        cake={game.sheet.cake}
        party={@party}
        helpings={@pieces}
        course={@course}
      />
    </tabs.Panel>
    <section class="bill party-{@party.name}">
      <header>
        <p class="kicker">
          "{game.dish.name} is served"
          if not game.attempt.is_helped { " unaided" }
        </p>
        <h2 aria-live="polite">{announcement(@party)}</h2>
      </header>
      <PartyTabs
        id="serving"
        sheet={fully_iced(game.sheet)}
        selected={@party}
        on.select={pick(value)}
      />
      <ul class="guest-list">
        for seat, piece in @pieces key seat {
          <li>
            <svg viewBox="-50 -50 100 100" aria-hidden="true">
              <Portrait guest={Guest.all[seat]} is_happy={@course == :served}/>
            </svg>
            <strong>{Guest.all[seat].label}</strong>
            <span>
              if @course == :served { {describe_portion(piece.portion)} } else { "is waiting…" }
            </span>
          </li>
        }
      </ul>
      <footer>
        <button class="ghost" on.click={game.start_over()}>
          <Icon name={icons.rotate_ccw}/>"Cut it again"
        </button>
        <button class="primary" on.click={kitchen.go_to_next()}>
          "Next cake"<Icon name={icons.arrow_right}/>
        </button>
      </footer>
    </section>
  </main>
}

table announcement(party: Party) -> Str {
  :three => "Three sit down to tea."
  :four  => "Ding-dong! Dev has come too."
  :six   => "Ding-dong! It’s Edie and Finn."
}
