// A cake with the player's marks on it. Carried marks are never stored, so they go away by
// themselves when the marks that forced them do.
import ./cake { Cake }
import ./marks { Mark, Marks, is_possible }
import ./party { Party }

pub type Sheet { pub readonly cake: Cake, pub readonly marks: List<Marks> }
  claim @marks.size == @cake.edges.size
  // Whatever the player does, every number can still come out right.
  claim every edge in 0..@marks.size { @marks[edge].fits(@cake.edges[edge].number) }

pub fn Sheet.new(take cake: Cake) -> Sheet {
  Sheet { marks: List.filled(cake.edges.size, Marks {}), cake }
}

// The mark that the player made.
pub fn Sheet.own(self, party: Party, edge: Int) -> Mark { @marks[edge].get(party) }

// The player's mark, or else one that the number has carried from the other plans.
pub fn Sheet.shown(self, party: Party, edge: Int) -> Mark {
  require 0 <= edge < @marks.size
  spec number = @cake.edges[edge].number
  claim (result == :cut) == not is_possible(@marks[edge], number, party, :iced)
  claim (result == :iced) == not is_possible(@marks[edge], number, party, :cut)

  @marks[edge].shown(@cake.edges[edge].number, party)
}

pub fn Sheet.is_carried(self, party: Party, edge: Int) -> Bool {
  @own(party, edge) == :open and @shown(party, edge) != :open
}

// All that one plan shows, edge by edge.
pub fn Sheet.layer(self, party: Party) -> List<Mark> {
  claim result.size == @cake.edges.size
  claim every edge in 0..result.size { result[edge] == @shown(party, edge) }

  List.filled_by(@marks.size, edge => @shown(party, edge))
}

pub fn Sheet.is_blank(self) -> Bool { @marks.all(marks => marks == Marks {}) }

// Makes a mark, or returns false if the edge's number couldn't then come out right.
pub fn Sheet.put(edit self, party: Party, edge: Int, mark: Mark) -> ignorable Bool {
  require 0 <= edge < @marks.size
  spec wanted = (old @marks)[edge].replacing(party, mark)
  claim result == wanted.fits(@cake.edges[edge].number)
  claim if result { @marks[edge] == wanted } else { identical(self, old self) }
  claim @cake == old @cake
  claim every other in 0..@marks.size { other == edge or @marks[other] == (old @marks)[other] }

  // The player is never stuck with a mark, or kept from an edge that looks open.
  claim if mark == :open or (old self).shown(party, edge) == :open { result }

  marks = @marks[edge].replacing(party, mark)
  if not marks.fits(@cake.edges[edge].number) { return false }
  @marks[edge] = marks
  true
}
