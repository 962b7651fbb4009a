// One party: who's coming, what each of them is due, and their plan.
import ../play/words { describe_portion }
import ../rules/party { Party }
import ../rules/sheet { Sheet }
import ../rules/survey { Survey }
import ./board { Board }
import ./guest { Guest, Portrait }

pub view PartyCard(sheet: Sheet, party: Party) {
  live survey = Survey(sheet, party)
  live finished = @survey.finished_pieces().size

  <section class="party-card party-{party.name}" aria-label="Party of {party.word}">
    <header>
      <div>
        <h2>"Party of {party.word}"</h2>
        <p class="share">"{describe_portion(@survey.share)} each"</p>
      </div>
      <div class="guests" aria-hidden="true">
        for seat in 0..party.guests {
          <svg viewBox="-50 -50 100 100">
            <Portrait guest={Guest.all[seat]} is_happy={seat < @finished}/>
          </svg>
        }
      </div>
    </header>
    <Board sheet={sheet} survey={@survey}/>
    <footer>
      <p>"{@finished} of {party.guests} pieces finished"</p>
    </footer>
  </section>
}
