// One plan's marks, drawn on the cake.
import ../play/spot { edge_spot }
import ../rules/marks { Mark }
import ../rules/party { Party }
import ../rules/sheet { Sheet }
import ../rules/survey { Survey }
import ./art { Cherries, Cuts, Icing, Sponge }
import ./paths { edges_path, x_of, y_of }

pub view PlanArt(sheet: Sheet, survey: Survey) {
  cake = sheet.cake
  cuts = survey.edges_marked(:cut)

  <Sponge cake={cake} squares={cake.all_squares()}/>
  <path class="grid" d={edges_path(cake, survey.edges_marked(:open))}/>
  <Icing cake={cake} edges={survey.edges_marked(:iced)}/>
  <Icing cake={cake} edges={survey.finished_pieces().flat_map(piece => piece.inside)} is_finished/>
  <Cuts cake={cake} edges={cuts.filter(edge => sheet.is_carried(survey.party, edge))} is_carried/>
  <Cuts cake={cake} edges={cuts.filter(edge => not sheet.is_carried(survey.party, edge))}/>
  <Cherries cake={cake} squares={cake.all_squares()}/>
}

pub view Numbers(sheet: Sheet, party: Party) {
  for at, edge in sheet.cake.edges key at {
    number = edge.number else continue
    spot = edge_spot(sheet.cake, at)
    <g transform="translate({x_of(spot)} {y_of(spot)})">
      // This ring spreads out once, at the moment when a mark arrives from another plan.
      if sheet.is_carried(party, at) and 0 < number < 3 { <circle class="ripple" r="20"/> }
      <Badge number={number} marks={Party.all.map(plan => sheet.shown(plan, at))}/>
    </g>
  }
}

// A number, in a ring that has an arc for what each plan does with its edge.
pub view Badge(number: Int, marks: [Mark]) {
  <g class="number-badge" class.settled={not marks.has(:open)}>
    <circle r="21"/>
    for i, party in Party.all key i {
      <path
        class="arc party-{party.name} {marks[i].name}"
        d="M-13.4-11.2A17.5 17.5 0 0 1 13.4-11.2"
        transform="rotate({120 * (i - 1)})"
      />
    }
    <text y="8">{number}</text>
  </g>
}
