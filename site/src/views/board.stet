// The cake as one party's plan has it, ready to be marked.
import ../play/gesture { Point, spot_near }
import ../play/spot { Spot, edge_at, edge_spot, square_at }
import ../rules/cake { Cake }
import ../rules/sheet { Sheet }
import ../rules/survey { Survey }
import ../state/game
import ../state/hand
import ../state/hints
import ./hint_art { HintArt }
import ./paths {
  edges_path, frame, frame_height, frame_width, hatching_path, margin, square_size, squares_path,
  x_of, y_of,
}
import ./plan_art { Numbers, PlanArt }

const main_button = 0
const other_button = 2

pub view Board(sheet: Sheet, survey: Survey) {
  live cake = sheet.cake
  live party = survey.party

  fn press(event: PointerEvent) {
    point = point_of(event, @cake)
    if event.button == main_button { hand.press(@party, event.id, point) }
    if event.button == other_button { hand.toggle_at(@party, spot_near(@cake, point), :iced) }
  }

  fn press_key(event: KeyEvent) {
    if event.alt or event.ctrl or event.meta { return }
    match event.key {
      "ArrowLeft" => hand.nudge(@party, -1, 0)
      "ArrowRight" => hand.nudge(@party, 1, 0)
      "ArrowUp" => hand.nudge(@party, 0, -1)
      "ArrowDown" => hand.nudge(@party, 0, 1)
      "Enter" | " " => if hand.pointed is some(spot) { hand.tap(hand.pointed_party, spot) }
      else => return
    }

    event.prevent_default()
  }

  <div class="board" style.--aspect={F64(frame_width(@cake)) / F64(frame_height(@cake))}>
    <svg
      id="board-{@party.name}"
      viewBox={frame(@cake)}
      role="application"
      tabindex="0"
      aria-label="Plan for {@party.word}"
      on.pointerdown={press(event)}
      on.pointermove={hand.move(@party, event.id, point_of(event, @cake))}
      on.pointerup={hand.release(event.id)}
      on.pointercancel={hand.cancel()}
      on.pointerleave={if not event.touch { hand.leave() }}
      on.contextmenu={event.prevent_default()}
      on.focus={hand.enter(@party)}
      on.keydown={press_key(event)}
    >
      <PlanArt sheet={sheet} survey={survey}/>
      <Notices cake={@cake} survey={survey}/>
      if hints.current is some(hint) and hint.party == @party {
        <HintArt cake={@cake} hint={hint}/>
      }
      if hand.pointed is some(spot) { <Pointed cake={@cake} spot={spot}/> }
      <Numbers sheet={sheet} party={@party}/>
    </svg>
  </div>
}

fn point_of(event: PointerEvent, cake: Cake) -> Point {
  scale = F64(frame_width(cake)) / max(event.width, 1.0)
  Point {
    x: (event.x * scale - F64(margin)) / F64(square_size),
    y: (event.y * scale - F64(margin)) / F64(square_size),
  }
}

// A piece that's ready to be finished is outlined, and whatever can't be right is marked in red.
view Notices(cake: Cake, survey: Survey) {
  for piece in survey.unfinished_pieces() key piece.squares[0] {
    <path class="ready" d={edges_path(cake, piece.border)}/>
  }
  for i, trouble in survey.troubles() key i {
    <path class="trouble" d={hatching_path(cake, trouble.group.squares)}/>
  }
  for edge in game.short_numbers {
    <circle class="short" cx={x_of(edge_spot(cake, edge))} cy={y_of(edge_spot(cake, edge))} r="30"/>
  }
}

view Pointed(cake: Cake, spot: Spot) {
  if edge_at(cake, spot) is some(edge) { <path class="pointed-edge" d={edges_path(cake, [edge])}/> }
  if square_at(cake, spot) is some(square) {
    <path class="pointed-square" d={squares_path(cake, [square])}/>
  }
}
