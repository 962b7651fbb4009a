// What the three plans say about one edge, and what the edge's number lets them tell each other.
import ./cake { Number }
import ./party { Party }

// Icing across an edge says that its two squares stay in one piece.
pub type Mark = open | cut | iced

pub data Marks { three: Mark = :open, four: Mark = :open, six: Mark = :open }

pub fn Marks.get(self, party: Party) -> Mark {
  match party {
    :three => @three
    :four => @four
    :six => @six
  }
}

pub fn Marks.replacing(self, party: Party, mark: Mark) -> Marks {
  claim result.get(party) == mark
  claim every other: Party { other == party or result.get(other) == @get(other) }

  match party {
    :three => Marks { ..self, three: mark }
    :four => Marks { ..self, four: mark }
    :six => Marks { ..self, six: mark }
  }
}

pub fn Marks.count(self, mark: Mark) -> Int {
  one_if(@three == mark) + one_if(@four == mark) + one_if(@six == mark)
}

fn one_if(condition: Bool) -> Int {
  if condition { 1 } else { 0 }
}

// Whether the edge could end up like this: with no plan left open, with the marks that it has now,
// and with as many cuts as its number says.
spec fn can_end_as(marks: Marks, number: Number?, three: Mark, four: Mark, six: Mark) -> Bool {
  settles(marks.three, three)
    and settles(marks.four, four)
    and settles(marks.six, six)
    and (number is none or number == [three, four, six].count(mark => mark == :cut))
}

spec fn settles(now: Mark, later: Mark) -> Bool {
  later != :open and (now == :open or now == later)
}

// Whether the edge could end up with this mark on this plan.
pub spec fn is_possible(marks: Marks, number: Number?, party: Party, mark: Mark) -> Bool {
  any three in [Mark.cut, Mark.iced] {
    any four in [Mark.cut, Mark.iced] {
      any six in [Mark.cut, Mark.iced] {
        can_end_as(marks, number, three, four, six)
          and Marks { three, four, six }.get(party) == mark
      }
    }
  }
}

// Whether the number can still come out right.
pub fn Marks.fits(self, number: Number?) -> Bool {
  claim every party: Party {
    result == (is_possible(self, number, party, :cut) or is_possible(self, number, party, :iced))
  }

  cuts = number else return true
  @count(:cut) <= cuts <= 3 - @count(:iced)
}

// The mark that a plan shows: the player's own, or else one that's carried from the other plans.
pub fn Marks.shown(self, number: Number?, party: Party) -> Mark {
  claim if @get(party) != :open { result == @get(party) }

  // A cut is carried exactly when there's no alternative, and so is icing.
  claim if @fits(number) {
    (result == :cut) == not is_possible(self, number, party, :iced)
  }

  claim if @fits(number) {
    (result == :iced) == not is_possible(self, number, party, :cut)
  }

  own = @get(party)
  if own != :open { return own }
  cuts = number else return :open
  if @count(:cut) == cuts { return :iced }
  if @count(:iced) == 3 - cuts { return :cut }
  :open
}
