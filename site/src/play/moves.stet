// What the player's strokes and taps do to the sheet. None changes what Take back would leave.
import ../rules/marks { Mark }
import ../rules/party { Party }
import ../rules/sheet { Sheet }
import ../rules/survey { Survey }

// Marks each edge that can take the mark. One that already shows it is left alone, so that a
// carried mark still goes away with its cause.
pub fn mark_along(edit sheet: Sheet, party: Party, edges: [Int], mark: Mark) {
  claim sheet.firm_in_trial == old sheet.firm_in_trial

  for edge in edges {
    if sheet.shown(party, edge) != mark { sheet.put(party, edge, mark) }
  }
}

// Goes from open to cut to iced and back to open, past any mark that the number forbids.
pub fn cycle(edit sheet: Sheet, party: Party, edge: Int) {
  claim sheet.firm_in_trial == old sheet.firm_in_trial

  next: Mark = match sheet.own(party, edge) {
    :open => :cut
    :cut => :iced
    :iced => :open
  }

  if sheet.is_carried(party, edge) { return }
  if not sheet.put(party, edge, next) { sheet.put(party, edge, :open) }
}

// Makes a mark, or rubs it out if it's already there.
pub fn toggle(edit sheet: Sheet, party: Party, edge: Int, mark: Mark) {
  claim sheet.firm_in_trial == old sheet.firm_in_trial

  if sheet.own(party, edge) == mark {
    sheet.put(party, edge, :open)
  } else {
    mark_along(edit sheet, party, [edge], mark)
  }
}

// A solved sheet needs only its cuts. This ices the rest, for show.
pub fn fully_iced(take sheet: Sheet) -> Sheet {
  for party in Party.all {
    mark_along(edit sheet, party, Survey(sheet, party).edges_marked(:open), :iced)
  }

  sheet
}

// Cuts round and ices over the piece that this square is in, if it's in one.
pub fn finish_piece(edit sheet: Sheet, party: Party, square: Int) {
  claim sheet.firm_in_trial == old sheet.firm_in_trial

  survey = Survey(sheet, party)
  piece = survey.pieces().first_where(piece => piece.squares.has(square)) else return
  for (edge, mark) in survey.finishing_marks(piece) { sheet.put(party, edge, mark) }
}
