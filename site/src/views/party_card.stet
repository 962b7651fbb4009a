// One party: who's coming, what each of them is due, and their plan.
import icons { Icon }
import ../play/spot { square_at, square_spot }
import ../rules/cake { Portion }
import ../play/words { describe_portion, describe_progress, describe_trouble }
import ../rules/party { Party }
import ../rules/sheet { Sheet }
import ../rules/survey { Survey }
import ../state/hand
import ../state/screen
import ./board { Board }
import ./guest { Guest, Portrait }
import ./slip_count { SlipCount }

pub view PartyCard(sheet: Sheet, party: Party) {
  live survey = Survey(sheet, party)
  live finished = @survey.finished_pieces().size

  <section
    class="party-card party-{party.name}"
    class.on-trial={sheet.has_trial()}
    aria-label="Party of {party.word}"
  >
    <header>
      <div>
        <h2>"Party of {party.word}"</h2>
        <p class="share">"{describe_portion(@survey.share)} each"</p>
      </div>
      <div class="guests" aria-hidden="true">
        for seat in 0..party.guests {
          <svg viewBox="-50 -50 100 100">
            <Portrait guest={Guest.all[seat]} is_happy={seat < @finished}/>
          </svg>
        }
      </div>
      if sheet.has_trial() { <p class="trial-tag">"Trial in pencil"</p> }
    </header>
    <Board sheet={sheet} survey={@survey}/>
    <footer>
      <Status sheet={sheet} survey={@survey}/>
      if screen.is_narrow { <SlipCount/> }
    </footer>
  </section>
}

// The one thing that's most worth saying about a plan just now.
view Status(sheet: Sheet, survey: Survey) {
  party = survey.party

  if survey.troubles().first() is some(trouble) {
    <p class="complaint">{describe_trouble(trouble, survey.share)}</p>
  } else if survey.unfinished_pieces().first() is some(piece) {
    <button
      id="finish-{party.name}"
      class="finish small"
      aria-label="Finish a piece for {party.word}"
      on.click={hand.tap(party, square_spot(sheet.cake, piece.squares[0]))}
    >
      <Icon name={icons.check}/>
      "Finish a piece"
    </button>
  } else if pointed_patch(sheet, survey) is some(portion) {
    <p>"This icing: {describe_progress(portion, survey.share)}"</p>
  } else {
    <p>"{survey.finished_pieces().size} of {party.guests} pieces finished"</p>
  }
}

// The icing under the pointer, if it's still short of a share.
fn pointed_patch(sheet: Sheet, survey: Survey) -> Portion? {
  square = try square_at(sheet.cake, try hand.pointed)
  portion = survey.patches[survey.patch_of[square]].portion
  if 1 < portion.squares < survey.share.squares { portion } else { none }
}
