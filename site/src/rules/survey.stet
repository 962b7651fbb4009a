// What one plan's marks add up to. A patch is a group of squares that icing holds together, and an
// area is a group that no cut has parted yet. So each piece lies between a patch and an area.
import ./amounts { amounts_to, is_made_of_shares, labeled, part_is_no_more, piece_is_a_share }
import ./answer { Feast, Plan, are_right, carried_marks_are_right, fits_marks, is_cut_by, leads_to }
import ./cake { Cake, Portion }
import ./groups { Group, are_groups, groups }
import ./marks { Mark }
import ./party { Party }
import ./regions { follows, hold_together, lie_within, stays_together }
import ./sheet { Sheet }

pub type Survey {
  pub readonly cake: Cake,
  pub readonly party: Party,
  pub readonly share: Portion,
  pub readonly marks: List<Mark>,
  pub readonly patches: List<Group>,
  pub readonly areas: List<Group>,
  // For each square, the position of its patch in `patches`, and of its area in `areas`.
  pub readonly patch_of: List<Int>,
  pub readonly area_of: List<Int>,
}
  claim @share == @cake.share(@party) and @marks.size == @cake.edges.size
  claim are_groups(@patches, @patch_of, @cake) and are_groups(@areas, @area_of, @cake)
  claim hold_together(@patch_of, @cake, @marks.map(mark => mark == :iced))
  claim hold_together(@area_of, @cake, @marks.map(mark => mark != :cut))
  claim follows(@area_of, @cake, @marks.map(mark => mark != :cut))

pub fn Survey.new(sheet: Sheet, party: Party) -> Survey {
  claim result.cake == sheet.cake and result.party == party and result.marks == sheet.layer(party)

  (cake, marks) = (sheet.cake, sheet.layer(party))
  (patches, patch_of) = groups(cake, marks.map(mark => mark == :iced))
  (areas, area_of) = groups(cake, marks.map(mark => mark != :cut))
  Survey { cake, party, share: cake.share(party), marks, patches, areas, patch_of, area_of }
}

// Whether the marks could be finished into this plan, and it's fair.
pub spec fn Survey.allows(self, plan: [Int]) -> Bool { fits_marks(plan, @marks, @cake, @party) }

// Whether every fair plan that the marks could be finished into has these marks too.
pub spec fn Survey.forces(self, marks: [(Int, Mark)]) -> Bool {
  opaque
  every plan: Plan {
    if @allows(plan) { are_right(marks, plan, @cake) }
  }
}

// The label of the piece that a plan puts this patch in.
pub spec fn Survey.piece_of(self, patch: Int, plan: [Int]) -> Int {
  require 0 <= patch < @patches.size, plan.size == @cake.squares.size

  plan[@patches[patch].squares[0]]
}

pub proof fn pieces_lie_between(survey: Survey, plan: [Int]) {
  require survey.allows(plan)
  claim lie_within(survey.patch_of, plan) and lie_within(plan, survey.area_of)
  claim every square, patch in survey.patch_of { plan[square] == survey.piece_of(patch, plan) }

  cake = survey.cake
  stays_together(survey.patch_of, plan, cake, survey.marks.map(mark => mark == :iced))
  stays_together(plan, survey.area_of, cake, cake.edges.map(edge => not is_cut_by(plan, edge)))
}

pub fn Survey.edges_marked(self, mark: Mark) -> List<Int> {
  List.filled_by(@marks.size, edge => edge).filter(edge => @marks[edge] == mark)
}

pub fn Survey.open_among(self, edges: [Int]) -> List<Int> {
  claim every edge in result { edges.has(edge) }

  edges.filter(edge => @marks[edge] == :open)
}

fn Survey.has_cut_inside(self, group: Group) -> Bool {
  group.inside.any(edge => @marks[edge] == :cut)
}

// The groups that are exactly one guest's share, whether they were iced together or cut out.
pub fn Survey.pieces(self) -> List<Group> {
  claim every piece in result {
    piece.portion == @share and (@patches.has(piece) or @areas.has(piece))
  }

  var found = List<Group>()
  for group in @patches + @areas {
    if group.portion == @share and not @has_cut_inside(group) and not found.has(group) {
      found.push(group)
    }
  }

  found.sorted_by(piece => piece.squares[0])
}

// The marks that would finish a piece: cuts all round it, and icing all over it.
pub fn Survey.finishing_marks(self, piece: Group) -> List<(Int, Mark)> {
  claim if piece.portion == @share and (@patches.has(piece) or @areas.has(piece)) {
    @forces(result)
  }

  prove every plan: Plan {
    if @allows(plan) and piece.portion == @share and (@patches.has(piece) or @areas.has(piece)) {
      is_outlined(piece, plan, @cake)
    }
  } by {
    a_share_is_a_piece(piece, self, plan)
  }

  @open_among(piece.border).map(edge => (edge, Mark.cut))
    + @open_among(piece.inside).map(edge => (edge, Mark.iced))
}

spec fn is_outlined(piece: Group, plan: [Int], cake: Cake) -> Bool {
  plan.size == cake.squares.size
    and (every at in piece.border {
      0 <= at < cake.edges.size and is_cut_by(plan, cake.edges[at])
    })
    and every at in piece.inside {
      0 <= at < cake.edges.size and not is_cut_by(plan, cake.edges[at])
    }
}

proof fn a_share_is_a_piece(group: Group, survey: Survey, plan: [Int]) {
  require survey.allows(plan), group.portion == survey.share
  require survey.patches.has(group) or survey.areas.has(group)
  claim is_outlined(group, plan, survey.cake)

  pieces_lie_between(survey, plan)
  square = group.squares[0]
  if survey.patches.find(group) is some(patch) {
    has_no_fault(labeled(survey.patch_of, patch), group.portion, square, survey, plan)
  } else if survey.areas.find(group) is some(area) {
    piece_is_a_share(plan, square, survey.cake, survey.party)
    part_is_no_more(labeled(plan, plan[square]), labeled(survey.area_of, area), survey.cake)
  }
}

pub fn Survey.finished_pieces(self) -> List<Group> {
  @pieces().filter(piece => @finishing_marks(piece).is_empty())
}

pub fn Survey.unfinished_pieces(self) -> List<Group> {
  @pieces().filter(piece => not @finishing_marks(piece).is_empty())
}

pub type Fault =
  | too_big
  | too_many_cherries
  | too_few_cherries
  | cut_through
  | stray_cut
  | unshareable

pub spec fn Survey.looks_fine(self) -> Bool {
  (every patch in @patches {
    not @has_cut_inside(patch) and fault_in(patch.portion, @share) is none
  })
    and every area in @areas {
      is_whole_shares(area.portion, @share) and not @has_stray_cut(area)
    }
}

spec fn Survey.has_stray_cut(self, area: Group) -> Bool {
  area.portion == @share and any at in area.inside { @marks[at] == :cut }
}

// A group that can't be part of a fair plan, however the open edges turn out.
pub data Trouble { fault: Fault, group: Group }

pub fn Survey.troubles(self) -> List<Trouble> {
  claim result.is_empty() == @looks_fine()

  var found = List<Trouble>()
  for patch in @patches {
    if @has_cut_inside(patch) {
      found.push(Trouble { fault: :cut_through, group: patch })
    } else if fault_in(patch.portion, @share) is some(fault) {
      found.push(Trouble { fault, group: patch })
    }
  }

  // What's left over from a bad area is bad too, so only the smallest is worth pointing out.
  bad_areas = @areas.filter(area => not is_whole_shares(area.portion, @share))
  if bad_areas.min_by(area => area.portion.squares) is some(area) {
    found.push(Trouble { fault: :unshareable, group: area })
  }

  for area in @areas {
    if area.portion == @share and @has_cut_inside(area) {
      found.push(Trouble { fault: :stray_cut, group: area })
    }
  }

  found
}

proof fn nothing_is_amiss(survey: Survey, plan: [Int]) {
  require survey.allows(plan)
  claim survey.looks_fine()

  pieces_lie_between(survey, plan)
  prove every at, patch in survey.patches { fault_in(patch.portion, survey.share) is none } by {
    has_no_fault(labeled(survey.patch_of, at), patch.portion, patch.squares[0], survey, plan)
  }

  prove every at, area in survey.areas { is_whole_shares(area.portion, survey.share) } by {
    is_made_of_shares(survey.area_of, at, area.portion, plan, survey.cake, survey.party)
  }

  prove every area in survey.areas { not survey.has_stray_cut(area) } by {
    if area.portion == survey.share { a_share_is_a_piece(area, survey, plan) }
  }
}

// A part of the piece that `square` is in has no fault. If it's a share, it's all of that piece.
pub proof fn has_no_fault(
  part: [Bool],
  portion: Portion,
  square: Int,
  survey: Survey,
  plan: [Int],
) {
  require survey.allows(plan), amounts_to(part, portion, survey.cake), 0 <= square < plan.size
  require every other in 0..plan.size { not part[other] or plan[other] == plan[square] }
  claim fault_in(portion, survey.share) is none
  claim (portion == survey.share) == (part == labeled(plan, plan[square]))

  piece_is_a_share(plan, square, survey.cake, survey.party)
  part_is_no_more(part, labeled(plan, plan[square]), survey.cake)
}

// A player whose marks all agree with an answer never sees a warning, on any plan.
pub proof fn right_marks_are_never_flagged(sheet: Sheet, answer: Feast, party: Party) {
  require leads_to(sheet, answer)
  claim Survey(sheet, party).troubles().is_empty()

  carried_marks_are_right(sheet, answer, party)
  nothing_is_amiss(Survey(sheet, party), answer.plan(party))
}

// Why this much cake can't all be in one piece, if it can't.
pub fn fault_in(portion: Portion, share: Portion) -> Fault? {
  if portion.squares > share.squares { return :too_big }
  if portion.cherries > share.cherries { return :too_many_cherries }
  if portion.squares == share.squares and portion.cherries < share.cherries {
    return :too_few_cherries
  }

  none
}

pub fn is_whole_shares(portion: Portion, share: Portion) -> Bool {
  guests = portion.squares / share.squares
  portion == Portion { squares: guests * share.squares, cherries: guests * share.cherries }
}
