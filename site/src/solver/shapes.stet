// The steps that take some thought: picture each way for a patch to grow into a piece, and keep
// whatever those ways have in common.
import ../rules/amounts { is_made_of_shares }
import ../rules/answer { Plan, is_cut_by }
import ../rules/cake { Edge }
import ../rules/groups { groups }
import ../rules/marks { Mark }
import ../rules/regions { stays_together }
import ../rules/survey { Survey, is_whole_shares, pieces_lie_between }
import ./search { is_piece_of, map_patches, search_from }
import ./step { Step, are_sound }

// `max_effort` is the most shapes to picture for any one patch.
pub fn ponder(survey: Survey, max_effort: Int) -> List<Step> {
  claim are_sound(result, survey)

  nodes = map_patches(survey)
  var steps = List<Step>()
  for at, patch in survey.patches {
    if survey.open_among(patch.border).is_empty() { continue }
    (found, effort) = search_from(at, survey, nodes, max_effort) else continue
    shapes = shapes_of(found, survey, at)
    marks = common_marks(survey, shapes)
    if marks.is_empty() { continue }
    steps.push(Step {
      party: survey.party,
      reason: :few_shapes(shapes),
      squares: patch.squares,
      marks,
      effort,
    })
  }

  steps
}

// Whether this is the set of squares of one of the plan's pieces.
spec fn is_piece(shape: [Int], plan: [Int]) -> Bool {
  any piece in plan {
    every square, label in plan { shape.has(square) == (label == piece) }
  }
}

// Whether a plan's piece is among these shapes, whichever fair plan the marks end as.
spec fn covers_every_case(shapes: [List<Int>], survey: Survey) -> Bool {
  opaque
  every plan: Plan {
    if survey.allows(plan) {
      any shape in shapes { is_piece(shape, plan) }
    }
  }
}

// Turns sets of patches into sets of squares, and leaves out those that would spoil the rest.
fn shapes_of(found: [List<Int>], survey: Survey, patch: Int) -> List<List<Int>> {
  proved require 0 <= patch < survey.patches.size
  proved require every plan: Plan {
    if survey.allows(plan) {
      any patches in found { is_piece_of(patches, patch, survey, plan) }
    }
  }

  claim covers_every_case(result, survey)

  var shapes = List<List<Int>>()
  for done, patches in found {
    invariant every plan: Plan {
      if survey.allows(plan)
          and any earlier in found[..done] { is_piece_of(earlier, patch, survey, plan) } {
        any shape in shapes { is_piece(shape, plan) }
      }
    }

    shape = squares_in(patches, survey)
    prove every plan: Plan {
      if survey.allows(plan) and is_piece_of(patches, patch, survey, plan) { is_piece(shape, plan) }
    } by {
      pieces_lie_between(survey, plan)
    }

    if leaves_whole_shares(survey, shape) { shapes.push(shape) }
  }

  shapes
}

fn squares_in(patches: [Int], survey: Survey) -> List<Int> {
  claim every square, patch in survey.patch_of { result.has(square) == patches.has(patch) }

  patches.flat_map(patch => survey.patches[patch].squares).sorted()
}

// Whether the rest of the cake could still be shared out, as far as its amounts go.
fn leaves_whole_shares(survey: Survey, shape: [Int]) -> Bool {
  claim every plan: Plan {
    if survey.allows(plan) and is_piece(shape, plan) { result }
  }

  links = List.filled_by(
    survey.cake.edges.size,
    at => survey.marks[at] != :cut and mark_for(shape, survey.cake.edges[at]) != :cut,
  )
  (areas, area_of) = groups(survey.cake, links)
  prove every plan: Plan {
    if survey.allows(plan) and is_piece(shape, plan) {
      every area in areas { is_whole_shares(area.portion, survey.share) }
    }
  } by {
    stays_together(
      plan,
      area_of,
      survey.cake,
      survey.cake.edges.map(edge => not is_cut_by(plan, edge)),
    )
    prove every at, area in areas { is_whole_shares(area.portion, survey.share) } by {
      is_made_of_shares(area_of, at, area.portion, plan, survey.cake, survey.party)
    }
  }

  areas.all(area => is_whole_shares(area.portion, survey.share))
}

// What a piece of this shape would mean for an edge.
fn mark_for(shape: [Int], edge: Edge) -> Mark {
  match (shape.has(edge.first), shape.has(edge.second)) {
    (true, true) => :iced
    (false, false) => :open
    else => :cut
  }
}

fn common_marks(survey: Survey, shapes: [List<Int>]) -> List<(Int, Mark)> {
  proved require covers_every_case(shapes, survey)
  claim survey.forces(result)

  first = shapes.first() else return []
  var marks = List<(Int, Mark)>()
  for at, edge in survey.cake.edges {
    invariant every (earlier, mark) in marks {
      0 <= earlier < at
        and mark != :open
        and every shape in shapes { mark_for(shape, survey.cake.edges[earlier]) == mark }
    }

    if survey.marks[at] != :open { continue }
    mark = mark_for(first, edge)
    if mark != :open and shapes.all(shape => mark_for(shape, edge) == mark) {
      marks.push((at, mark))
    }
  }

  marks
}
