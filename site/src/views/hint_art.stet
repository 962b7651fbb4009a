// A hint, both on its plan and in words.
import ../play/hint { Hint }
import ../play/spot { edge_spot }
import ../rules/cake { Cake }
import ../rules/sheet { Sheet }
import ./art { Cherries, Icing, Sponge }
import ./paths { edges_path, frame, icing_path, squares_path, x_of, y_of }

// The rest of the cake is faded, and the marks to make are sketched in.
pub view HintArt(cake: Cake, hint: Hint) {
  lit = hint.squares + hint.marks.flat_map(((edge, mark)) => if mark == :cut {
    []
  } else {
    [cake.edges[edge].first, cake.edges[edge].second]
  })

  <path
    class="shade"
    d={squares_path(cake, cake.all_squares().filter(square => not lit.has(square)))}
  />
  <g class="sketch">
    <path class="to-ice" d={icing_path(cake, hint.edges_to_get(:iced))}/>
    <path class="to-cut" d={edges_path(cake, hint.edges_to_get(:cut))}/>
    for edge in hint.edges_to_get(:open) {
      <circle
        class="to-clear"
        cx={x_of(edge_spot(cake, edge))}
        cy={y_of(edge_spot(cake, edge))}
        r="42"
      />
    }
  </g>
}

pub view HintWords(sheet: Sheet, hint: Hint) {
  <div class="hint party-{hint.party.name}">
    <div>
      <p><strong>"Party of {hint.party.word}."</strong> " {hint.sentence}"</p>
      <p class="how">{hint.how_to_follow(sheet)}</p>
    </div>
    if not hint.shapes.is_empty() {
      <div class="shapes">
        for i, shape in hint.shapes key i { <Shape cake={sheet.cake} squares={shape}/> }
      </div>
    }
  </div>
}

view Shape(cake: Cake, squares: [Int]) {
  <svg viewBox={frame(cake)} role="img" aria-label="A piece that it could be">
    <Sponge cake={cake} squares={cake.all_squares()}/>
    <Icing cake={cake} edges={cake.edges_within(squares)} is_finished/>
    <Cherries cake={cake} squares={squares}/>
  </svg>
}
