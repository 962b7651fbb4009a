// The table from above. The cake comes in whole, is cut, and goes out to the plates.
import ../play/seating { Helping, seat_angle }
import ../rules/cake { Cake }
import ../rules/party { Party }
import ./art { Cherries, Cuts, Icing, Sponge }
import ./guest { Guest, Portrait }
import ./paths { square_size, thickness }

pub type Course = whole | cut | served

const table_radius = 350.0
const stand_radius = 270.0
const guest_distance = 398.0

// Fewer guests leave room for larger plates.
table plate_radius(party: Party) -> F64 {
  :three => 134.0
  :four  => 128.0
  :six   => 108.0
}

pub view TeaTable(cake: Cake, party: Party, helpings: [Helping], course: Course) {
  <svg
    class="tea-table party-{party.name} {course.name}"
    viewBox="-470 -470 940 940"
    role="img"
    aria-label="A table for {party.word}"
  >
    <circle class="cloth" r={table_radius}/>
    <circle class="lace" r={table_radius}/>
    <Teapot/>
    <circle class="stand china" r={stand_radius}/>
    for seat in 0..party.guests {
      <Place party={party} seat={seat} is_served={course == :served}/>
    }
    if course != :served {
      <WholeCake cake={cake} helpings={helpings} is_cut={course == :cut}/>
    }
    for seat, helping in helpings key seat {
      (x, y, scale) = if course == :served {
        on_plate(party, seat, helpings, cake)
      } else {
        in_cake(cake, helping)
      }
      <g class="helping" style.translate="{x}px {y}px" style.scale={scale} style.--seat={seat}>
        <g transform={centered(helping.middle.x, helping.middle.y)}>
          <Sponge cake={cake} squares={helping.squares}/>
          <Icing cake={cake} edges={cake.edges_within(helping.squares)} is_finished/>
          <Cherries cake={cake} squares={helping.squares}/>
        </g>
      </g>
    }
  </svg>
}

view Place(party: Party, seat: Int, is_served: Bool) {
  guest = Guest.all[seat]
  (x, y) = toward_seat(party, seat, plate_distance(party))
  (guest_x, guest_y) = toward_seat(party, seat, guest_distance)

  <g transform="translate({x} {y})" style.--seat={seat}>
    <g class="plate">
      <circle class="china" r={plate_radius(party)}/>
      <circle class="gilding" r={plate_radius(party) - 12.0}/>
    </g>
  </g>
  <g transform="translate({guest_x} {guest_y}) scale(1.25)" style.--seat={seat}>
    <g class="diner">
      <circle class="china" cy="3" r="54"/>
      <g class="cameo"><Portrait guest={guest} is_happy={is_served}/></g>
    </g>
  </g>
}

// It's hidden under the cake stand until the pieces go out.
view Teapot() {
  <g class="teapot">
    <path class="handle" d="M-26-13C-58-20-58 20-26 13"/>
    <path d="M26-12L54-4Q57 0 54 4L26 12Z"/>
    <circle r="32"/>
    <circle class="china" r="17"/>
    <circle r="6"/>
  </g>
}

view WholeCake(cake: Cake, helpings: [Helping], is_cut: Bool) {
  iced = helpings.flat_map(helping => cake.edges_within(helping.squares))
  edges = cake.all_edges()

  <g
    class="whole-cake"
    transform="scale({stand_scale(cake)}) {centered(F64(cake.columns()) / 2.0, F64(cake.rows()) / 2.0)}"
  >
    <Sponge cake={cake} squares={cake.all_squares()}/>
    <Icing cake={cake} edges={if is_cut { iced } else { edges }} is_finished/>
    if is_cut {
      <g class="slicing"><Cuts cake={cake} edges={edges.filter(edge => not iced.has(edge))}/></g>
    }
    <Cherries cake={cake} squares={cake.all_squares()}/>
  </g>
}

// Moves a point of the cake to the origin, allowing for the side that hangs below it.
fn centered(x: F64, y: F64) -> Text {
  "translate({-x * F64(square_size)} {-y * F64(square_size) - F64(thickness) / 2.0})"
}

fn stand_scale(cake: Cake) -> F64 {
  1.9 * stand_radius / (F64(cake.columns()).hypot(F64(cake.rows())) * F64(square_size))
}

fn plate_distance(party: Party) -> F64 { table_radius - 22.0 - plate_radius(party) }

fn toward_seat(party: Party, seat: Int, distance: F64) -> (F64, F64) {
  angle = seat_angle(seat, party.guests)
  (distance * angle.cos(), distance * angle.sin())
}

// A piece's position and scale while it's still part of the cake.
fn in_cake(cake: Cake, helping: Helping) -> (F64, F64, F64) {
  step = stand_scale(cake) * F64(square_size)
  x = helping.middle.x - F64(cake.columns()) / 2.0
  y = helping.middle.y - F64(cake.rows()) / 2.0
  (x * step, y * step, stand_scale(cake))
}

// All of a party's pieces are drawn at one scale, so that they look as equal as they are.
fn on_plate(party: Party, seat: Int, helpings: [Helping], cake: Cake) -> (F64, F64, F64) {
  var widest = 1.0
  for helping in helpings { widest = max(widest, helping.radius) }
  (x, y) = toward_seat(party, seat, plate_distance(party))
  (x, y, min(stand_scale(cake), 0.85 * plate_radius(party) / (widest * F64(square_size))))
}
