// Lists the ways that a patch could grow into a share. Each connected set of patches comes up once,
// as in Redelmeier's method for polyominoes.
import ../rules/amounts { amounts_to, labeled }
import ../rules/answer { Plan, fills_its_piece, is_cut_by }
import ../rules/cake { Edge, Portion }
import ../rules/groups { ends_in }
import ../rules/survey { Survey, fault_in, has_no_fault, pieces_lie_between }
import ./glance { Neighbor, are_neighbors, edges_go_together, neighbors }

// The neighbors that a patch might be iced to, and those that it's cut off from.
pub type Node { doors: List<Int> = [], walls: List<Int> = [] }

pub fn map_patches(survey: Survey) -> List<Node> {
  claim are_nodes(result, survey)

  List.filled_by(survey.patches.size, patch => node_for(survey, patch))
}

fn node_for(survey: Survey, patch: Int) -> Node {
  require 0 <= patch < survey.patches.size
  claim is_node(result, survey, patch)

  around = neighbors(survey, patch)
  var node = Node {}
  for done, neighbor in around {
    invariant every door in node.doors {
      any earlier in around[..done] { earlier.patch == door }
    }

    edit side = if neighbor.is_cut_off(survey) { node.walls } else { node.doors }
    side.push(neighbor.patch)
  }

  prove every plan: Plan {
    if survey.allows(plan) { suits(node, survey, patch, plan) }
  } by {
    sorting_suits(node, around, survey, patch, plan)
  }

  node
}

// Gives each set of patches that makes a share with this one, and how many shapes it took to find
// them. It gives up, and returns none, at more than `max_effort` shapes.
pub fn search_from(
  patch: Int,
  survey: Survey,
  nodes: [Node],
  max_effort: Int,
) -> (List<List<Int>>, Int)? {
  proved require 0 <= patch < survey.patches.size, are_nodes(nodes, survey)

  // It never misses the piece that the patch really ends up in.
  claim if result is some((found, effort)) {
    effort <= max_effort and every plan: Plan {
      if survey.allows(plan) {
        any patches in found { is_piece_of(patches, patch, survey, plan) }
      }
    }
  }

  var search = Search { max_effort, chosen: [patch], reached: [patch] + nodes[patch].doors }
  prove part_in(search.chosen, survey) == labeled(survey.patch_of, patch)

  search.grow(survey, nodes, survey.patches[patch].portion, nodes[patch].doors)
  if search.effort > max_effort { none } else { (search.found, search.effort) }
}

type Search {
  max_effort: Int,
  chosen: List<Int>,
  // The patches that are chosen, waiting for their turn, or passed over.
  reached: List<Int>,
  // The shapes of the right size count as effort, even if their cherries then rule them out.
  effort: Int = 0,
  found: List<List<Int>> = [],
}

fn Search.grow(edit self, survey: Survey, nodes: [Node], portion: Portion, waiting: [Int]) {
  spec chosen = old @chosen
  spec reached = old @reached
  proved require are_nodes(nodes, survey), is_in_order(chosen, reached, waiting, nodes)
  proved require amounts_to(part_in(chosen, survey), portion, survey.cake)
  claim @chosen == chosen and @reached == reached and @max_effort == old @max_effort
  claim @effort >= old @effort and every patches in old @found { @found.has(patches) }
  claim every plan: Plan {
    if is_on_course(chosen, reached, waiting, survey, plan) {
      @has_dealt_with(plan, chosen[0], survey)
    }
  }

  prove every plan: Plan {
    if is_on_course(chosen, reached, waiting, survey, plan) {
      fault_in(portion, survey.share) is none
        and if portion == survey.share {
          is_piece_of(chosen, chosen[0], survey, plan)
        } else {
          any next in waiting { is_with(next, chosen[0], survey, plan) }
        }
    }
  } by {
    is_done_or_can_grow(chosen, reached, waiting, portion, nodes, survey, plan)
  }

  if portion.squares == survey.share.squares { @effort += 1 }
  if portion == survey.share { @found.push(@chosen) }
  if portion == survey.share or fault_in(portion, survey.share) is not none { return }

  for turn, next in waiting {
    invariant @chosen == chosen and @reached == reached and @max_effort == old @max_effort
    invariant @effort >= old @effort and every patches in old @found { @found.has(patches) }

    // The first waiting patch that's in the real piece leads to it.
    invariant every plan: Plan {
      if is_on_course(chosen, reached, waiting, survey, plan) {
        @has_dealt_with(plan, chosen[0], survey)
          or is_on_course(chosen, reached, waiting[turn..], survey, plan)
            and any later in waiting[turn..] { is_with(later, chosen[0], survey, plan) }
      }
    }

    if @effort > @max_effort { return }
    if nodes[next].walls.any(wall => @chosen.has(wall)) { continue }
    fresh = nodes[next].doors.filter(door => not @reached.has(door))
    @chosen.push(next)
    @reached.extend(fresh)
    @grow(
      survey,
      nodes,
      portion.plus(survey.patches[next].portion),
      waiting[turn + 1..].list() + fresh,
    )
    @reached.truncate(@reached.size - fresh.size)
    @chosen.truncate(@chosen.size - 1)
  }
}

// The rest is why nothing is missed.

spec fn are_distinct(patches: [Int]) -> Bool {
  every later in 0..patches.size {
    every earlier in 0..later { patches[earlier] != patches[later] }
  }
}

// Whether a plan puts two patches in one piece.
spec fn is_with(other: Int, patch: Int, survey: Survey, plan: [Int]) -> Bool {
  plan.size == survey.cake.squares.size
    and 0 <= patch < survey.patches.size
    and 0 <= other < survey.patches.size
    and survey.piece_of(other, plan) == survey.piece_of(patch, plan)
}

// Whether these are just the patches that a plan puts in one piece with `patch`.
pub spec fn is_piece_of(patches: [Int], patch: Int, survey: Survey, plan: [Int]) -> Bool {
  every other in 0..survey.patches.size {
    patches.has(other) == is_with(other, patch, survey, plan)
  }
}

spec fn part_in(patches: [Int], survey: Survey) -> [Bool] {
  survey.patch_of.map(patch => patches.has(patch))
}

spec fn is_sorted_from(node: Node, around: [Neighbor], survey: Survey) -> Bool {
  (every wall in node.walls {
    any neighbor in around { neighbor.patch == wall and neighbor.is_cut_off(survey) }
  })
    and every neighbor in around {
      neighbor.is_cut_off(survey) or node.doors.has(neighbor.patch)
    }
}

proof fn sorting_suits(node: Node, around: [Neighbor], survey: Survey, patch: Int, plan: [Int]) {
  require 0 <= patch < survey.patches.size, survey.allows(plan)
  require are_neighbors(around, survey, patch, survey.patches[patch].border),
    is_sorted_from(node, around, survey)
  claim suits(node, survey, patch, plan)

  prove every neighbor in around {
    not neighbor.is_cut_off(survey) or not is_with(neighbor.patch, patch, survey, plan)
  } by {
    edges_go_together(survey, patch, neighbor, plan)
  }

  prove every at, edge in survey.cake.edges { is_passable(node, edge, survey, patch, plan) } by {
    prove survey.patches[patch].border.has(at)
    if around.first_where(neighbor => neighbor.edges.has(at)) is some(neighbor) {
      edges_go_together(survey, patch, neighbor, plan)
    }
  }
}

// Whether the plan's piece goes through no wall, and leaves the patch only by doors.
spec fn suits(node: Node, survey: Survey, patch: Int, plan: [Int]) -> Bool {
  opaque
  plan.size == survey.cake.squares.size
    and (every wall in node.walls { not is_with(wall, patch, survey, plan) })
    and every edge in survey.cake.edges { is_passable(node, edge, survey, patch, plan) }
}

spec fn is_passable(node: Node, edge: Edge, survey: Survey, patch: Int, plan: [Int]) -> Bool {
  is_cut_by(plan, edge)
    or ends_in(survey.patch_of, patch, edge) != 1
    or node.doors.has(
      survey.patch_of[if survey.patch_of[edge.first] == patch { edge.second } else { edge.first }]
    )
}

spec fn is_node(node: Node, survey: Survey, patch: Int) -> Bool {
  are_distinct(node.doors)
    and (every door in node.doors { 0 <= door < survey.patches.size and door != patch })
    and every plan: Plan {
      if survey.allows(plan) { suits(node, survey, patch, plan) }
    }
}

pub spec fn are_nodes(nodes: [Node], survey: Survey) -> Bool {
  nodes.size == survey.patches.size and every patch, node in nodes { is_node(node, survey, patch) }
}

// No patch is chosen or waiting twice, and every door of a chosen one has been noticed.
spec fn is_in_order(chosen: [Int], reached: [Int], waiting: [Int], nodes: [Node]) -> Bool {
  chosen.size > 0
    and are_distinct(waiting)
    and (every patch in waiting {
      0 <= patch < nodes.size and reached.has(patch) and not chosen.has(patch)
    })
    and every patch in chosen {
      0 <= patch < nodes.size
        and reached.has(patch)
        and every door in nodes[patch].doors { reached.has(door) }
    }
}

// Whether all that's chosen is in one of the plan's pieces, and none of that has been passed over.
spec fn is_on_course(
  chosen: [Int],
  reached: [Int],
  waiting: [Int],
  survey: Survey,
  plan: [Int],
) -> Bool {
  survey.allows(plan)
    and chosen.size > 0
    and (every patch in chosen { is_with(patch, chosen[0], survey, plan) })
    and every patch in reached {
      not is_with(patch, chosen[0], survey, plan) or chosen.has(patch) or waiting.has(patch)
    }
}

spec fn Search.has_dealt_with(self, plan: [Int], patch: Int, survey: Survey) -> Bool {
  @effort > @max_effort or any patches in @found { is_piece_of(patches, patch, survey, plan) }
}

proof fn is_done_or_can_grow(
  chosen: [Int],
  reached: [Int],
  waiting: [Int],
  portion: Portion,
  nodes: [Node],
  survey: Survey,
  plan: [Int],
) {
  require nodes.size == survey.patches.size, is_in_order(chosen, reached, waiting, nodes)
  require every patch, node in nodes { suits(node, survey, patch, plan) }
  require amounts_to(part_in(chosen, survey), portion, survey.cake)
  require is_on_course(chosen, reached, waiting, survey, plan)
  claim fault_in(portion, survey.share) is none
  claim if portion == survey.share { is_piece_of(chosen, chosen[0], survey, plan) }
  claim portion == survey.share or any next in waiting { is_with(next, chosen[0], survey, plan) }

  (part, square) = (part_in(chosen, survey), survey.patches[chosen[0]].squares[0])
  pieces_lie_between(survey, plan)
  has_no_fault(part, portion, square, survey, plan)
  if every next in waiting { not is_with(next, chosen[0], survey, plan) } {
    prove every edge in survey.cake.edges {
      is_cut_by(plan, edge) or part[edge.first] == part[edge.second]
    } by {
      inner = survey.patch_of[if part[edge.first] { edge.first } else { edge.second }]
      outer = survey.patch_of[if part[edge.first] { edge.second } else { edge.first }]
      prove chosen.has(inner) and is_with(outer, chosen[0], survey, plan)
      prove is_passable(nodes[inner], edge, survey, inner, plan)
    }

    fills_its_piece(part, square, plan, survey.cake, survey.party)
  }
}
