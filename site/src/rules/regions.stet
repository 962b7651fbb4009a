// Sorts a cake's squares into connected regions. A list of regions has a label for each square,
// and two squares are in the same region when their labels are equal.
import ./cake { Cake, Portion }

// Whether the squares on the two sides of every linked edge have the same label.
pub spec fn follows(labels: [Int], cake: Cake, links: [Bool]) -> Bool {
  labels.size == cake.squares.size and every at in 0..links.size {
    not links[at] or labels[cake.edges[at].first] == labels[cake.edges[at].second]
  }
}

// Whether each region is held together by its links. If one were in two parts, they could be
// painted in two colors without any link running from one color to the other.
pub spec fn hold_together(labels: [Int], cake: Cake, links: [Bool]) -> Bool {
  opaque
  every paint: Paint {
    if follows(paint.colors, cake, links) { lie_within(labels, paint.colors) }
  }
}

spec data Paint { colors: List<Int> }

// Whether squares that are in one region are always in one region of `wider` too.
pub spec fn lie_within(labels: [Int], wider: [Int]) -> Bool {
  labels.size == wider.size and every a in 0..labels.size {
    every b in 0..labels.size { labels[a] != labels[b] or wider[a] == wider[b] }
  }
}

pub proof fn stays_together(labels: [Int], paint: [Int], cake: Cake, links: [Bool]) {
  require labels.size == cake.squares.size, links.size == cake.edges.size
  require hold_together(labels, cake, links), follows(paint, cake, links)
  claim lie_within(labels, paint)
}

// `links` says for each edge whether it ties its squares together. A region's label is its first
// square.
pub fn regions(cake: Cake, links: [Bool]) -> List<Int> {
  require links.size == cake.edges.size
  claim follows(result, cake, links)
  claim hold_together(result, cake, links)
  claim every square, label in result { 0 <= label <= square and result[label] == label }

  var labels = List.filled_by(cake.squares.size, square => square)
  for at, edge in cake.edges {
    // Regions only ever merge across a link, so each stays connected.
    invariant hold_together(labels, cake, links)

    (a, b) = (labels[edge.first], labels[edge.second])
    if links[at] and a != b {
      labels = labels.map(label => if label == max(a, b) { min(a, b) } else { label })
    }
  }

  labels
}

// How much cake is in the region with this label.
pub fn portion_of(cake: Cake, labels: [Int], label: Int) -> Portion {
  require labels.size == cake.squares.size
  claim result.squares == labels.count(other => other == label)
  claim result.cherries == cherries_in(cake, labels, label)

  var portion = Portion { squares: 0, cherries: 0 }
  for square, other in labels {
    if other == label {
      portion.squares += 1
      portion.cherries += cake.squares[square].cherries
    }
  }

  portion
}

pub spec fn cherries_in(cake: Cake, labels: [Int], label: Int) -> Int {
  range_list(0, labels.size)
    .sum(square => if labels[square] == label { cake.squares[square].cherries } else { 0 })
}
