// What one plan's marks add up to. A patch is a group of squares that icing holds together, and an
// area is a group that no cut has parted yet. So each piece lies between a patch and an area.
import ./cake { Cake, Portion }
import ./groups { Group, groups }
import ./marks { Mark }
import ./party { Party }
import ./sheet { Sheet }

pub type Survey {
  pub readonly party: Party,
  pub readonly share: Portion,
  pub readonly marks: List<Mark>,
  pub readonly patches: List<Group>,
  pub readonly areas: List<Group>,
  // For each square, the position of its patch in `patches`.
  pub readonly patch_of: List<Int>,
}

pub fn Survey.new(sheet: Sheet, party: Party) -> Survey {
  marks = sheet.layer(party)
  (patches, patch_of) = groups(sheet.cake, marks.map(mark => mark == :iced))
  (areas, _) = groups(sheet.cake, marks.map(mark => mark != :cut))
  Survey { party, share: sheet.cake.share(party), marks, patches, areas, patch_of }
}

pub fn Survey.edges_marked(self, mark: Mark) -> List<Int> {
  List.filled_by(@marks.size, edge => edge).filter(edge => @marks[edge] == mark)
}

pub fn Survey.open_among(self, edges: [Int]) -> List<Int> {
  edges.filter(edge => @marks[edge] == :open)
}

fn Survey.has_cut_inside(self, group: Group) -> Bool {
  group.inside.any(edge => @marks[edge] == :cut)
}

// The groups that are exactly one guest's share, whether they were iced together or cut out.
pub fn Survey.pieces(self) -> List<Group> {
  var found = List<Group>()
  for group in @patches + @areas {
    if group.portion == @share and not @has_cut_inside(group) and not found.has(group) {
      found.push(group)
    }
  }

  found.sorted_by(piece => piece.squares[0])
}

// The marks that would finish a piece: cuts all round it, and icing all over it.
pub fn Survey.finishing_marks(self, piece: Group) -> List<(Int, Mark)> {
  @open_among(piece.border).map(edge => (edge, Mark.cut))
    + @open_among(piece.inside).map(edge => (edge, Mark.iced))
}

pub fn Survey.finished_pieces(self) -> List<Group> {
  @pieces().filter(piece => @finishing_marks(piece).is_empty())
}

pub fn Survey.unfinished_pieces(self) -> List<Group> {
  @pieces().filter(piece => not @finishing_marks(piece).is_empty())
}

pub type Fault = too_big | too_many_cherries | too_few_cherries | cut_through | unshareable

// A group that can't be part of a fair plan, however the open edges turn out.
pub data Trouble { fault: Fault, group: Group }

pub fn Survey.troubles(self) -> List<Trouble> {
  var found = List<Trouble>()
  for patch in @patches {
    if @has_cut_inside(patch) {
      found.push(Trouble { fault: :cut_through, group: patch })
    } else if fault_in(patch.portion, @share) is some(fault) {
      found.push(Trouble { fault, group: patch })
    }
  }

  // What's left over from a bad area is bad too, so only the smallest is worth pointing out.
  bad_areas = @areas.filter(area => not is_whole_shares(area.portion, @share))
  if bad_areas.min_by(area => area.portion.squares) is some(area) {
    found.push(Trouble { fault: :unshareable, group: area })
  }

  found
}

// Why this much cake can't all be in one piece, if it can't.
pub fn fault_in(portion: Portion, share: Portion) -> Fault? {
  if portion.squares > share.squares { return :too_big }
  if portion.cherries > share.cherries { return :too_many_cherries }
  if portion.squares == share.squares and portion.cherries < share.cherries {
    return :too_few_cherries
  }

  none
}

pub fn is_whole_shares(portion: Portion, share: Portion) -> Bool {
  guests = portion.squares / share.squares
  portion == Portion { squares: guests * share.squares, cherries: guests * share.cherries }
}
