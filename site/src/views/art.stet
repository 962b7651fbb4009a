// The parts that every picture of a cake is made of.
import ../play/spot { square_spot }
import ../rules/cake { Cake }
import ./paths { edges_path, icing_path, squares_path, stitches_path, thickness, x_of, y_of }

// The side is the top again, drawn lower down in layers of sponge and jam.
pub view Sponge(cake: Cake, squares: [Int]) {
  top = squares_path(cake, squares)

  <g class="sponge">
    <path class="shadow" d={top} transform="translate(0 {thickness + 7})"/>
    <path class="side" d={top} transform="translate(0 {thickness})"/>
    <path class="jam" d={top} transform="translate(0 {thickness - 8})"/>
    <path class="side" d={top} transform="translate(0 {thickness - 14})"/>
    <path class="top" d={top}/>
  </g>
}

pub view Icing(cake: Cake, edges: [Int], is_finished: Bool = false) {
  outline = icing_path(cake, edges)

  <g class="icing" class.finished={is_finished}>
    <path class="rim" d={outline} transform="translate(0 4)"/>
    <path class="glaze" d={outline}/>
    <path class="seams" d={edges_path(cake, edges)}/>
  </g>
}

// Icing that's in pencil is only tacked together.
pub view Stitches(cake: Cake, edges: [Int]) {
  <path class="stitches" d={stitches_path(cake, edges)}/>
}

pub view Cuts(cake: Cake, edges: [Int], is_carried: Bool = false, is_in_pencil: Bool = false) {
  <path
    class="cuts"
    class.carried={is_carried}
    class.pencil={is_in_pencil}
    d={edges_path(cake, edges)}
  />
}

// They keep to the middle of a square, clear of the numbers on its edges.
pub view Cherries(cake: Cake, squares: [Int]) {
  for square in squares {
    spot = square_spot(cake, square)
    <g transform="translate({x_of(spot)} {y_of(spot)}) scale(0.84)">
      match cake.squares[square].cherries {
        0 => {}
        1 => {
          <path class="stalk" d="M0-4Q1-17 10-22"/>
          <Cherry x={0} y={5}/>
        }
        else => {
          <path class="stalk" d="M-11 0Q-7-16 4-22Q10-13 11 2"/>
          <Cherry x={-11} y={6}/>
          <Cherry x={11} y={8}/>
        }
      }
    </g>
  }
}

view Cherry(x: Int, y: Int) {
  <circle class="cherry" cx={x} cy={y} r="12.5"/>
  <circle class="shine" cx={x - 4} cy={y - 4} r="3.2"/>
}
