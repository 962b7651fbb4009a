// A cake with the player's marks on it. Carried marks are never stored, so they go away by
// themselves when the marks that forced them do.
//
// A mark is firm or in pencil. Outside a trial they're all firm, and any can be changed. During
// one, the firm marks are those that there were when it started, and none of them can.
import ./cake { Cake, Number }
import ./marks { Mark, Marks, is_possible }
import ./party { Party }

pub type Sheet {
  pub readonly cake: Cake,
  // The firm marks and the pencil ones together.
  pub readonly marks: List<Marks>,
  // The firm marks alone. It's none outside a trial, when they're just `marks`.
  pub readonly firm_in_trial: List<Marks>? = none,
}
  claim @marks.size == @cake.edges.size
  // Whatever the player does, every number can still come out right.
  claim every edge in 0..@marks.size { @marks[edge].fits(@cake.edges[edge].number) }
  claim if @firm_in_trial is some(firm) {
    firm.size == @marks.size and every edge in 0..firm.size {
      only_adds_to(firm[edge], @marks[edge], @cake.edges[edge].number)
    }
  }
  // Nothing that's done during a trial changes what Take back will leave.
  claim every method except [start_trial, keep_trial, take_back] {
    @firm_in_trial == old @firm_in_trial
  }

// A trial only marks the plans on which the firm marks leave the edge open.
spec fn only_adds_to(firm: Marks, all: Marks, number: Number?) -> Bool {
  firm.fits(number) and every party: Party {
    firm.shown(number, party) == :open or all.get(party) == firm.get(party)
  }
}

pub fn Sheet.new(take cake: Cake) -> Sheet {
  Sheet { marks: List.filled(cake.edges.size, Marks {}), cake }
}

// The mark that the player made.
pub fn Sheet.own(self, party: Party, edge: Int) -> Mark { @marks[edge].get(party) }

// The player's mark, or else one that the number has carried from the other plans.
pub fn Sheet.shown(self, party: Party, edge: Int) -> Mark {
  require 0 <= edge < @marks.size
  spec number = @cake.edges[edge].number
  claim (result == :cut) == not is_possible(@marks[edge], number, party, :iced)
  claim (result == :iced) == not is_possible(@marks[edge], number, party, :cut)

  @marks[edge].shown(@cake.edges[edge].number, party)
}

pub fn Sheet.is_carried(self, party: Party, edge: Int) -> Bool {
  @own(party, edge) == :open and @shown(party, edge) != :open
}

// All that one plan shows, edge by edge.
pub fn Sheet.layer(self, party: Party) -> List<Mark> {
  claim result.size == @cake.edges.size
  claim every edge in 0..result.size { result[edge] == @shown(party, edge) }

  List.filled_by(@marks.size, edge => @shown(party, edge))
}

pub fn Sheet.is_blank(self) -> Bool { @marks.all(marks => marks == Marks {}) }

// Makes a mark. Returns false if a trial is on and the edge has a firm one, or if its number
// couldn't then come out right.
pub fn Sheet.put(edit self, party: Party, edge: Int, mark: Mark) -> ignorable Bool {
  require 0 <= edge < @marks.size
  spec wanted = (old @marks)[edge].replacing(party, mark)
  spec was_firm = (old self).is_firm_in_trial(party, edge)
  claim result == (not was_firm and wanted.fits(@cake.edges[edge].number))
  claim if result { @marks[edge] == wanted } else { identical(self, old self) }
  claim @cake == old @cake
  claim every other in 0..@marks.size { other == edge or @marks[other] == (old @marks)[other] }

  // Only a trial leaves the player stuck with a mark, and nothing keeps them from an edge that
  // looks open.
  claim if (mark == :open and not was_firm) or (old self).shown(party, edge) == :open { result }

  if @is_firm_in_trial(party, edge) { return false }
  marks = @marks[edge].replacing(party, mark)
  if not marks.fits(@cake.edges[edge].number) { return false }
  @marks[edge] = marks
  true
}

pub fn Sheet.has_trial(self) -> Bool { @firm_in_trial is not none }

// Whether a trial is on, and the firm marks alone would show a mark here.
pub fn Sheet.is_firm_in_trial(self, party: Party, edge: Int) -> Bool {
  require 0 <= edge < @marks.size
  claim result == (@has_trial() and @firm().shown(party, edge) != :open)

  // Such an edge shows just what it did before the trial.
  claim if result { @shown(party, edge) == @firm().shown(party, edge) }

  @firm_in_trial is some(firm) and firm[edge].shown(@cake.edges[edge].number, party) != :open
}

// Whether the mark on show, made or carried, would go if the trial were taken back.
pub fn Sheet.is_in_pencil(self, party: Party, edge: Int) -> Bool {
  require 0 <= edge < @marks.size
  claim result == (@shown(party, edge) != @firm().shown(party, edge))

  @has_trial() and @shown(party, edge) != :open and not @is_firm_in_trial(party, edge)
}

// The sheet with only its firm marks, and no trial.
pub fn Sheet.firm(self) -> Sheet {
  claim result.cake == @cake and not result.has_trial()
  claim result.marks == (@firm_in_trial else @marks)

  Sheet { cake: @cake, marks: @firm_in_trial else @marks }
}

pub fn Sheet.start_trial(edit self) {
  claim @cake == old @cake and @marks == old @marks
  claim @firm_in_trial == if (old self).has_trial() { old @firm_in_trial } else { @marks }

  if not @has_trial() { @firm_in_trial = copy @marks }
}

pub fn Sheet.keep_trial(edit self) {
  claim @cake == old @cake and @marks == old @marks and not @has_trial()

  @firm_in_trial = none
}

pub fn Sheet.take_back(edit self) {
  claim @cake == old @cake and not @has_trial()
  claim @marks == ((old @firm_in_trial) else (old @marks))

  if @firm_in_trial.take() is some(firm) { @marks = firm }
}
