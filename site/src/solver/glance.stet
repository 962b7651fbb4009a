// The steps that can be seen at a glance, by looking at one patch and its neighbors.
import ../rules/cake { Cake, Portion }
import ../rules/marks { Mark }
import ../rules/survey { Fault, Survey, fault_in }
import ./step { Reason, Step }

// A patch next to another one, and the edges that they share.
pub data Neighbor { patch: Int, edges: List<Int> }

pub fn neighbors(cake: Cake, survey: Survey, patch: Int) -> List<Neighbor> {
  var found = List<Neighbor>()
  for at in survey.patches[patch].border {
    edge = cake.edges[at]
    other =
      survey.patch_of[if survey.patch_of[edge.first] == patch { edge.second } else { edge.first }]
    match found.find_where(neighbor => neighbor.patch == other) {
      some(known) => found[known].edges.push(at)
      none => found.push(Neighbor { patch: other, edges: [at] })
    }
  }

  found
}

pub fn Neighbor.is_cut_off(self, survey: Survey) -> Bool {
  @edges.any(edge => survey.marks[edge] == :cut)
}

// The plainest steps come first.
pub fn glance(cake: Cake, survey: Survey) -> List<Step> {
  var steps = List<Step>()
  for piece in survey.pieces() {
    marks = survey.finishing_marks(piece)
    steps.push(Step { party: survey.party, reason: :whole_piece, squares: piece.squares, marks })
  }

  for patch in 0..survey.patches.size { steps.append(steps_around(cake, survey, patch)) }
  steps.filter(step => not step.marks.is_empty())
}

fn steps_around(cake: Cake, survey: Survey, at: Int) -> List<Step> {
  patch = survey.patches[at]
  var steps = [step(survey, :same_piece, patch.squares, patch.inside, :iced)].list()
  if patch.portion == survey.share { return steps }

  around = neighbors(cake, survey, at)
  if around.filter(neighbor => not neighbor.is_cut_off(survey)) is [exit] {
    steps.push(step(survey, :one_way_out, patch.squares, exit.edges, :iced))
  }

  for neighbor in around {
    if neighbor.patch < at { continue }  // That pair has been looked at from the other side.
    fault = fault_in_merging(survey, at, neighbor) else continue
    squares = [at, neighbor.patch].flat_map(side => survey.patches[side].squares)
    steps.push(step(survey, :cant_merge(fault), squares, neighbor.edges, :cut))
  }

  steps
}

fn fault_in_merging(survey: Survey, patch: Int, neighbor: Neighbor) -> Fault? {
  if neighbor.is_cut_off(survey) { return :cut_through }
  fault_in(survey.patches[patch].portion.plus(survey.patches[neighbor.patch].portion), survey.share)
}

fn step(survey: Survey, reason: Reason, squares: [Int], edges: [Int], mark: Mark) -> Step {
  Step {
    party: survey.party,
    reason,
    squares,
    marks: survey.open_among(edges).map(edge => (edge, mark)),
  }
}
