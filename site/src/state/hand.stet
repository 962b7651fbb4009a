// What the player is pointing at or dragging over. A stroke is only a draft until it's let go.
import ../play/gesture { Point, Stroke, spot_near }
import ../play/moves { cycle, finish_piece, mark_along, toggle }
import ../play/spot { Spot, edge_at, is_on_cake, next_spot, square_at, square_spot }
import ../play/words { why_carried, why_firm }
import ../rules/marks { Mark }
import ../rules/party { Party }
import ../rules/sheet { Sheet }
import ./game
import ./other_tabs
import ./remarks
import ./screen

data Drag { party: Party, pointer: Int, stroke: Stroke }

// The same spot is shown on all three plans.
pub var pointed: Spot? = none

// The plan that the pointer or the keyboard's cursor last went to.
var last_visited = Party.three

// The plan that the keys mark, which is never one that's out of sight.
pub live pointed_party = if screen.is_narrow { game.party } else { @last_visited }

// The window's size when the pointer last moved on one of the boards that are there now.
var size_at_last_move: (Int, Int)? = none

var drag: Drag? = none

pub live is_dragging = @drag is not none

// The sheet as it would be if the stroke were let go now.
pub live draft = with_stroke(game.sheet, @drag)

// A stroke that was begun in pencil mustn't land as firm marks, or the other way round.
task stop_at_trial {
  restart on game.sheet.has_trial()

  cancel()
}

fn with_stroke(take sheet: Sheet, held: read Drag?) -> Sheet {
  if held is some(stroking) { draw(edit sheet, stroking) }
  sheet
}

fn draw(edit sheet: Sheet, held: Drag) {
  mark_along(edit sheet, held.party, held.stroke.edges(sheet.cake), held.stroke.mark())
}

pub fn press(party: Party, pointer: Int, point: Point) {
  // A second finger is a pinch or a slip, so it calls off what the first was doing.
  if @drag is some(held) and held.pointer != pointer { return cancel() }
  game.turn_to(party)
  @drag = Drag { party, pointer, stroke: Stroke(point) }
  @pointed = spot_near(game.sheet.cake, point)
}

pub fn move(party: Party, pointer: Int, point: Point) {
  @last_visited = party
  @size_at_last_move = Window.size()
  @pointed = spot_near(game.sheet.cake, point)
  if edit @drag is some(held) and held.pointer == pointer { held.stroke.follow(point) }
}

pub fn release(pointer: Int) {
  if @drag?.pointer != pointer { return }
  held = @drag.take() else return
  if held.stroke.is_tap() {
    tap(held.party, spot_near(game.sheet.cake, held.stroke.start))
  } else {
    game.play(it => draw(edit it, held))
  }
}

pub fn cancel() { @drag = none }

// A resize can slide a board out from under a resting pointer, which isn't the player leaving it.
pub fn leave() {
  if @size_at_last_move == Window.size() { @pointed = none }
}

// A board that goes away under the pointer never hears it lift, so each showing starts afresh.
pub fn let_go() {
  cancel()
  @pointed = none
}

// The boards are being replaced, but the cake isn't, so the cursor stays on the player's plan.
pub fn move_to_new_boards() {
  cancel()
  @last_visited = game.party
  @size_at_last_move = none
}

// The keyboard's cursor has come to a plan. It starts on the first square if it was nowhere.
pub fn enter(party: Party) {
  cake = game.sheet.cake
  game.turn_to(party)
  @last_visited = party
  if not (@pointed is some(spot) and is_on_cake(cake, spot)) { @pointed = square_spot(cake, 0) }
}

pub fn nudge(party: Party, x: Int, y: Int) {
  enter(party)
  if @pointed is some(spot) { @pointed = next_spot(game.sheet.cake, spot, x, y) else spot }
}

pub fn tap(party: Party, spot: Spot) {
  if square_at(game.sheet.cake, spot) is some(square) {
    game.play(it => finish_piece(edit it, party, square))
  } else if free_edge_at(party, spot) is some(edge) {
    game.play(it => cycle(edit it, party, edge))
  }
}

pub fn toggle_at(party: Party, spot: Spot, mark: Mark) {
  edge = free_edge_at(party, spot) else return
  game.turn_to(party)
  game.play(it => toggle(edit it, party, edge, mark))
}

// The edge at this spot. If its mark can't be changed, the player is told why.
fn free_edge_at(party: Party, spot: Spot) -> Int? {
  edge = try edge_at(game.sheet.cake, spot)
  other_tabs.catch_up()
  if game.sheet.is_carried(party, edge) {
    remarks.tell(why_carried(game.sheet, party, edge))
  } else if game.sheet.is_firm_in_trial(party, edge) {
    remarks.tell(why_firm)
  } else {
    return edge
  }

  none
}
