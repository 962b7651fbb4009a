// The steps that take some thought: picture each way for a patch to grow into a piece, and keep
// whatever those ways have in common.
import ../rules/cake { Edge, Portion }
import ../rules/groups { groups }
import ../rules/marks { Mark }
import ../rules/survey { Survey, fault_in, is_whole_shares }
import ./glance { neighbors }
import ./step { Step }

// A patch, with the neighbors that it might be iced to, and those that it's cut off from.
data Node { portion: Portion, doors: List<Int>, walls: List<Int> }

// `max_effort` is the most shapes to picture for any one patch.
pub fn ponder(survey: Survey, max_effort: Int) -> List<Step> {
  nodes = List.filled_by(survey.patches.size, patch => node_for(survey, patch))
  var steps = List<Step>()
  for at, patch in survey.patches {
    if survey.open_among(patch.border).is_empty() { continue }
    var search = Search {
      share: survey.share,
      max_effort,
      chosen: [at],
      reached: [at] + nodes[at].doors,
    }

    search.grow(nodes, patch.portion, nodes[at].doors)
    if search.effort > max_effort { continue }

    shapes = search.found
      .map(patches => patches.flat_map(other => survey.patches[other].squares).sorted())
      .filter(shape => leaves_whole_shares(survey, shape))
    marks = common_marks(survey, shapes)
    if marks.is_empty() { continue }
    steps.push(Step {
      party: survey.party,
      reason: :few_shapes(shapes),
      squares: patch.squares,
      marks,
      effort: search.effort,
    })
  }

  steps
}

fn node_for(survey: Survey, patch: Int) -> Node {
  var node = Node { portion: survey.patches[patch].portion, doors: [], walls: [] }
  for neighbor in neighbors(survey, patch) {
    edit side = if neighbor.is_cut_off(survey) { node.walls } else { node.doors }
    side.push(neighbor.patch)
  }

  node
}

// Lists each connected set of patches once, as Redelmeier's method does for polyominoes.
type Search {
  share: Portion,
  max_effort: Int,
  chosen: List<Int>,
  // The patches that are chosen, waiting for their turn, or passed over.
  reached: List<Int>,
  // The shapes of the right size count as effort, even if their cherries then rule them out.
  effort: Int = 0,
  found: List<List<Int>> = [],
}

fn Search.grow(edit self, nodes: [Node], portion: Portion, waiting: [Int]) {
  if portion.squares == @share.squares { @effort += 1 }
  if portion == @share { @found.push(@chosen) }
  if portion == @share or fault_in(portion, @share) is not none { return }

  for turn, next in waiting {
    if @effort > @max_effort { return }
    if nodes[next].walls.any(wall => @chosen.has(wall)) { continue }
    fresh = nodes[next].doors.filter(door => not @reached.has(door))
    @chosen.push(next)
    @reached.extend(fresh)
    @grow(nodes, portion.plus(nodes[next].portion), waiting[turn + 1..].list() + fresh)
    @reached.truncate(@reached.size - fresh.size)
    @chosen.truncate(@chosen.size - 1)
  }
}

// Whether the rest of the cake could still be shared out, as far as its amounts go.
fn leaves_whole_shares(survey: Survey, shape: [Int]) -> Bool {
  links = List.filled_by(
    survey.cake.edges.size,
    at => survey.marks[at] != :cut and mark_for(shape, survey.cake.edges[at]) != :cut,
  )
  (areas, _) = groups(survey.cake, links)
  areas.all(area => is_whole_shares(area.portion, survey.share))
}

// What a piece of this shape would mean for an edge.
fn mark_for(shape: [Int], edge: Edge) -> Mark {
  match (shape.has(edge.first), shape.has(edge.second)) {
    (true, true) => :iced
    (false, false) => :open
    else => :cut
  }
}

fn common_marks(survey: Survey, shapes: [List<Int>]) -> List<(Int, Mark)> {
  first = shapes.first() else return []
  var marks = List<(Int, Mark)>()
  for at, edge in survey.cake.edges {
    if survey.marks[at] != :open { continue }
    mark = mark_for(first, edge)
    if mark != :open and shapes.all(shape => mark_for(shape, edge) == mark) {
      marks.push((at, mark))
    }
  }

  marks
}
