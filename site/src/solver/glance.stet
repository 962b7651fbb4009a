// The steps that can be seen at a glance, by looking at one patch and its neighbors.
import ../rules/amounts { labeled, parts_add_up }
import ../rules/answer { Plan, fills_its_piece, is_cut_by, is_right }
import ../rules/groups { ends_in }
import ../rules/marks { Mark }
import ../rules/survey { Fault, Survey, fault_in, has_no_fault, pieces_lie_between }
import ./step { Reason, Step, are_sound }

// A patch next to another one, and the edges that they share.
pub data Neighbor { patch: Int, edges: List<Int> }

pub spec fn is_neighbor(neighbor: Neighbor, survey: Survey, patch: Int) -> Bool {
  0 <= neighbor.patch < survey.patches.size
    and neighbor.patch != patch
    and every at in neighbor.edges {
      0 <= at < survey.cake.edges.size
        and ends_in(survey.patch_of, patch, survey.cake.edges[at]) == 1
        and ends_in(survey.patch_of, neighbor.patch, survey.cake.edges[at]) == 1
    }
}

// Whether `found` has each patch that's across one of these edges, just once.
pub spec fn are_neighbors(found: [Neighbor], survey: Survey, patch: Int, border: [Int]) -> Bool {
  (every neighbor in found { is_neighbor(neighbor, survey, patch) })
    and (every later in 0..found.size {
      every earlier in 0..later { found[earlier].patch != found[later].patch }
    })
    and every at in border {
      any neighbor in found { neighbor.edges.has(at) }
    }
}

pub fn neighbors(survey: Survey, patch: Int) -> List<Neighbor> {
  require 0 <= patch < survey.patches.size
  claim are_neighbors(result, survey, patch, survey.patches[patch].border)

  var found = List<Neighbor>()
  for done, at in survey.patches[patch].border {
    invariant are_neighbors(found, survey, patch, survey.patches[patch].border[..done])

    edge = survey.cake.edges[at]
    other =
      survey.patch_of[if survey.patch_of[edge.first] == patch { edge.second } else { edge.first }]
    match found.find_where(neighbor => neighbor.patch == other) {
      some(known) => found[known].edges.push(at)
      none => found.push(Neighbor { patch: other, edges: [at] })
    }
  }

  found
}

pub fn Neighbor.is_cut_off(self, survey: Survey) -> Bool {
  @edges.any(edge => survey.marks[edge] == :cut)
}

// The plainest steps come first.
pub fn glance(survey: Survey) -> List<Step> {
  claim are_sound(result, survey)

  var steps = List<Step>()
  for piece in survey.pieces() {
    marks = survey.finishing_marks(piece)
    steps.push(Step { party: survey.party, reason: :whole_piece, squares: piece.squares, marks })
  }

  for patch in 0..survey.patches.size {
    invariant are_sound(steps, survey)

    steps.append(steps_around(survey, patch))
  }

  steps.filter(step => not step.marks.is_empty())
}

fn steps_around(survey: Survey, at: Int) -> List<Step> {
  require 0 <= at < survey.patches.size
  claim are_sound(result, survey)

  patch = survey.patches[at]
  proof icing_holds(survey, at)
  var steps = [step(survey, :same_piece, patch.squares, patch.inside, :iced)].list()
  if patch.portion == survey.share { return steps }

  around = neighbors(survey, at)
  if around.filter(neighbor => not neighbor.is_cut_off(survey)) is [exit] {
    proof has_to_take_the_exit(survey, at, around, exit)
    steps.push(step(survey, :one_way_out, patch.squares, exit.edges, :iced))
  }

  for neighbor in around {
    if neighbor.patch < at { continue }  // That pair has been looked at from the other side.
    fault = fault_in_merging(survey, at, neighbor) else continue
    proof have_to_be_parted(survey, at, neighbor)
    squares = [at, neighbor.patch].flat_map(side => survey.patches[side].squares)
    steps.push(step(survey, :cant_merge(fault), squares, neighbor.edges, :cut))
  }

  steps
}

fn fault_in_merging(survey: Survey, patch: Int, neighbor: Neighbor) -> Fault? {
  if neighbor.is_cut_off(survey) { return :cut_through }
  fault_in(survey.patches[patch].portion.plus(survey.patches[neighbor.patch].portion), survey.share)
}

fn step(survey: Survey, reason: Reason, squares: [Int], edges: [Int], mark: Mark) -> Step {
  proved require mark != :open, forces_all(survey, edges, mark)
  claim result.party == survey.party and survey.forces(result.marks)

  Step {
    party: survey.party,
    reason,
    squares,
    marks: survey.open_among(edges).map(edge => (edge, mark)),
  }
}

// The rest is why those steps are right.

spec fn forces_all(survey: Survey, edges: [Int], mark: Mark) -> Bool {
  every plan: Plan {
    if survey.allows(plan) { all_get(mark, edges, survey, plan) }
  }
}

spec fn all_get(mark: Mark, edges: [Int], survey: Survey, plan: [Int]) -> Bool {
  plan.size == survey.cake.squares.size and every at in edges {
    0 <= at < survey.cake.edges.size and is_right(mark, plan, survey.cake.edges[at])
  }
}

proof fn icing_holds(survey: Survey, patch: Int) {
  require 0 <= patch < survey.patches.size
  claim forces_all(survey, survey.patches[patch].inside, :iced)

  prove every plan: Plan {
    if survey.allows(plan) { all_get(:iced, survey.patches[patch].inside, survey, plan) }
  } by {
    pieces_lie_between(survey, plan)
  }
}

// The edges between two patches are all cut, or else none of them is.
pub proof fn edges_go_together(survey: Survey, patch: Int, neighbor: Neighbor, plan: [Int]) {
  require survey.allows(plan),
    0 <= patch < survey.patches.size,
    is_neighbor(neighbor, survey, patch)

  spec are_parted = survey.piece_of(patch, plan) != survey.piece_of(neighbor.patch, plan)
  claim every at in neighbor.edges { is_cut_by(plan, survey.cake.edges[at]) == are_parted }
  claim if neighbor.is_cut_off(survey) { are_parted }

  pieces_lie_between(survey, plan)
}

proof fn has_to_take_the_exit(survey: Survey, patch: Int, around: [Neighbor], exit: Neighbor) {
  require 0 <= patch < survey.patches.size, survey.patches[patch].portion != survey.share
  require are_neighbors(around, survey, patch, survey.patches[patch].border)
  require every neighbor in around { neighbor == exit or neighbor.is_cut_off(survey) }
  require is_neighbor(exit, survey, patch)
  claim forces_all(survey, exit.edges, :iced)

  prove every plan: Plan {
    if survey.allows(plan) { all_get(:iced, exit.edges, survey, plan) }
  } by {
    edges_go_together(survey, patch, exit, plan)
    if survey.piece_of(patch, plan) != survey.piece_of(exit.patch, plan) {
      // Then the patch would be a piece by itself, though it isn't a share.
      prove every neighbor in around { all_get(:cut, neighbor.edges, survey, plan) } by {
        edges_go_together(survey, patch, neighbor, plan)
      }

      is_a_share_if_cut_out(survey, patch, plan)
    }
  }
}

proof fn is_a_share_if_cut_out(survey: Survey, patch: Int, plan: [Int]) {
  require survey.allows(plan), 0 <= patch < survey.patches.size
  require all_get(:cut, survey.patches[patch].border, survey, plan)
  claim survey.patches[patch].portion == survey.share

  (part, square) = (labeled(survey.patch_of, patch), survey.patches[patch].squares[0])
  pieces_lie_between(survey, plan)
  fills_its_piece(part, square, plan, survey.cake, survey.party)
  has_no_fault(part, survey.patches[patch].portion, square, survey, plan)
}

proof fn have_to_be_parted(survey: Survey, patch: Int, neighbor: Neighbor) {
  require 0 <= patch < survey.patches.size, is_neighbor(neighbor, survey, patch)
  require fault_in_merging(survey, patch, neighbor) is not none
  claim forces_all(survey, neighbor.edges, :cut)

  (one, other) = (survey.patches[patch], survey.patches[neighbor.patch])
  both = survey.patch_of.map(at => at == patch or at == neighbor.patch)
  parts_add_up(
    labeled(survey.patch_of, patch),
    labeled(survey.patch_of, neighbor.patch),
    both,
    survey.cake,
  )
  prove every plan: Plan {
    if survey.allows(plan) { all_get(:cut, neighbor.edges, survey, plan) }
  } by {
    edges_go_together(survey, patch, neighbor, plan)
    pieces_lie_between(survey, plan)
    if survey.piece_of(patch, plan) == survey.piece_of(neighbor.patch, plan) {
      has_no_fault(both, one.portion.plus(other.portion), one.squares[0], survey, plan)
    }
  }
}
