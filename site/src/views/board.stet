// The cake as one party's plan has it.
import ../rules/sheet { Sheet }
import ../rules/survey { Survey }
import ./paths { frame, frame_height, frame_width }
import ./plan_art { Numbers, PlanArt }

pub view Board(sheet: Sheet, survey: Survey) {
  party = survey.party

  <div class="board" style.--aspect={F64(frame_width(sheet.cake)) / F64(frame_height(sheet.cake))}>
    <svg
      id="board-{party.name}"
      viewBox={frame(sheet.cake)}
      role="img"
      aria-label="Plan for {party.word}"
    >
      <PlanArt sheet={sheet} survey={survey}/>
      <Numbers sheet={sheet} party={party}/>
    </svg>
  </div>
}
