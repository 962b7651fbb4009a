// Lists a cake's connected regions, each with its squares, its amount and its edges.
import ./amounts { amounts_to, labeled }
import ./cake { Cake, Edge, Portion }
import ./regions { follows, hold_together, portion_of, regions }

// A region, with the edges that lie within it and along its border.
pub data Group {
  squares: List<Int> = [],
  portion: Portion = Portion { squares: 0, cherries: 0 },
  inside: List<Int> = [],
  border: List<Int> = [],
}

// How many of an edge's two squares have this label.
pub spec fn ends_in(labels: [Int], label: Int, edge: Edge) -> Int {
  Int(labels[edge.first] == label) + Int(labels[edge.second] == label)
}

// Whether a group has just the squares with this label, as far as `labels` goes.
spec fn has_squares(group: Group, labels: [Int], label: Int) -> Bool {
  group.squares.size > 0
    and (every square in group.squares { 0 <= square < labels.size and labels[square] == label })
    and every square, other in labels { other != label or group.squares.has(square) }
}

// Whether it has just the edges that it should, of the cake's first `count`.
spec fn has_edges(group: Group, labels: [Int], label: Int, cake: Cake, count: Int) -> Bool {
  require labels.size == cake.squares.size, 0 <= count <= cake.edges.size

  (every at in group.inside {
    0 <= at < count and ends_in(labels, label, cake.edges[at]) == 2
  })
    and (every at in group.border {
      0 <= at < count and ends_in(labels, label, cake.edges[at]) == 1
    })
    and every at in 0..count {
      (ends_in(labels, label, cake.edges[at]) != 1 or group.border.has(at))
        and (ends_in(labels, label, cake.edges[at]) != 2 or group.inside.has(at))
    }
}

// Whether `found` lists the regions of `labels`, each in the position that's its label.
pub spec fn are_groups(found: [Group], labels: [Int], cake: Cake) -> Bool {
  labels.size == cake.squares.size
    and (every label in labels { 0 <= label < found.size })
    and every label, group in found {
      has_squares(group, labels, label)
        and has_edges(group, labels, label, cake, cake.edges.size)
        and amounts_to(labeled(labels, label), group.portion, cake)
    }
}

// Gives the groups in reading order, and for each square the position of its group.
pub fn groups(cake: Cake, links: [Bool]) -> (List<Group>, List<Int>) {
  require links.size == cake.edges.size
  claim are_groups(result.0, result.1, cake)
  claim follows(result.1, cake, links) and hold_together(result.1, cake, links)

  labels = regions(cake, links)
  var found = List<Group>(), group_of = List<Int>()
  for square, label in labels {
    invariant group_of.size == square and every at in group_of { 0 <= at < found.size }
    invariant every a in 0..square {
      every b in 0..square { (group_of[a] == group_of[b]) == (labels[a] == labels[b]) }
    }

    invariant every at, group in found {
      has_squares(group, group_of, at) and group.inside.is_empty() and group.border.is_empty()
    }

    invariant every a in 0..square {
      amounts_to(labeled(labels, labels[a]), found[group_of[a]].portion, cake)
    }

    if label == square {
      group_of.push(found.size)
      found.push(Group { portion: portion_of(cake, labels, label) })
    } else {
      group_of.push(group_of[label])
    }

    found[group_of[square]].squares.push(square)
  }

  prove every at, group in found { amounts_to(labeled(group_of, at), group.portion, cake) } by {
    prove labeled(group_of, at) == labeled(labels, labels[group.squares[0]])
  }

  (with_edges(found, group_of, cake), group_of)
}

fn with_edges(take found: List<Group>, group_of: [Int], cake: Cake) -> List<Group> {
  proved require group_of.size == cake.squares.size
  proved require every at in group_of { 0 <= at < found.size }
  proved require every group in found { group.inside.is_empty() and group.border.is_empty() }
  claim result.size == (old found).size
  claim every label, group in result {
    group.squares == (old found)[label].squares
      and group.portion == (old found)[label].portion
      and has_edges(group, group_of, label, cake, cake.edges.size)
  }

  for at, edge in cake.edges {
    invariant every label, group in found { has_edges(group, group_of, label, cake, at) }

    (first, second) = (group_of[edge.first], group_of[edge.second])
    if first == second {
      found[first].inside.push(at)
    } else {
      found[first].border.push(at)
      found[second].border.push(at)
    }
  }

  found
}
