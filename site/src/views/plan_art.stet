// One plan's marks, drawn on the cake.
import ../play/spot { edge_spot }
import ../rules/marks { Mark }
import ../rules/party { Party }
import ../rules/sheet { Sheet }
import ../rules/survey { Survey }
import ./art { Cherries, Cuts, Icing, Sponge, Stitches }
import ./paths { edges_path, third_of_circle, x_of, y_of }

const badge_radius = 22.0

pub view PlanArt(sheet: Sheet, survey: Survey) {
  cake = sheet.cake
  party = survey.party
  (cuts, iced) = (survey.edges_marked(:cut), survey.edges_marked(:iced))

  <Sponge cake={cake} squares={cake.all_squares()}/>
  <path class="grid" d={edges_path(cake, survey.edges_marked(:open))}/>
  <Icing cake={cake} edges={iced}/>
  <Icing cake={cake} edges={survey.finished_pieces().flat_map(piece => piece.inside)} is_finished/>
  <Stitches cake={cake} edges={iced.filter(edge => sheet.is_in_pencil(party, edge))}/>
  for is_in_pencil in [true, false] {
    alike = cuts.filter(edge => sheet.is_in_pencil(party, edge) == is_in_pencil)
    for is_carried in [true, false] {
      <Cuts
        cake={cake}
        edges={alike.filter(edge => sheet.is_carried(party, edge) == is_carried)}
        is_carried={is_carried}
        is_in_pencil={is_in_pencil}
      />
    }
  }
  <Cherries cake={cake} squares={cake.all_squares()}/>
}

pub view Numbers(sheet: Sheet, party: Party) {
  for at, edge in sheet.cake.edges key at {
    number = edge.number else continue
    spot = edge_spot(sheet.cake, at)
    <g transform="translate({x_of(spot)} {y_of(spot)})">
      // This ring spreads out once, at the moment when a mark arrives from another plan.
      if sheet.is_carried(party, at) and 0 < number < 3 { <circle class="ripple" r="20"/> }
      <Badge number={number} marks={Party.all.map(plan => sheet.shown(plan, at))}/>
    </g>
  }
}

// A number, whose rim has a third for what each plan does with its edge.
pub view Badge(number: Int, marks: [Mark]) {
  <g class="number-badge" class.settled={not marks.has(:open)}>
    <circle r={badge_radius}/>
    for i, party in Party.all key i {
      width = rim_width(marks[i])
      <path
        class="arc party-{party.name} {marks[i].name}"
        d={third_of_circle(i, badge_radius - width / 2.0)}
        stroke-width={width}
      />
    }
    <text y="9">{number}</text>
  </g>
}

// The marks differ in weight, so they can be told apart without their colors.
table rim_width(mark: Mark) -> F64 {
  :cut  => 8.0
  :open => 3.0
  :iced => 0.0
}
