// The sentences that the page says about a plan.
import ../rules/cake { Portion, Square }
import ../rules/marks { Mark }
import ../rules/party { Party }
import ../rules/sheet { Sheet }
import ../rules/survey { Trouble }
import ./spot { Spot, edge_at, square_at }

pub fn describe_portion(portion: Portion) -> Text {
  squares = portion.squares.with_noun("square", "squares")
  "{squares} and {portion.cherries.with_noun("cherry", "cherries")}"
}

pub fn describe_progress(portion: Portion, share: Portion) -> Text {
  squares = "{portion.squares} of {share.squares.with_noun("square", "squares")}"
  "{squares}, {portion.cherries} of {share.cherries.with_noun("cherry", "cherries")}"
}

pub fn describe_trouble(trouble: Trouble, share: Portion) -> Text {
  portion = trouble.group.portion
  progress = describe_progress(portion, share)
  match trouble.fault {
    :too_big => "Too big: {progress}."
    :too_many_cherries => "Too many cherries: {progress}."
    :too_few_cherries => "Too few cherries: {progress}."
    :cut_through => "A cut runs through this icing."
    :stray_cut => "A stray cut runs into this piece."
    :unshareable => "Cut off: {describe_portion(portion)} won’t make fair pieces."
  }
}

// As in "the party of six" or "the parties of three and four".
pub fn name_parties(parties: [Party]) -> Text {
  words = parties.map(party => Text(party.word)).join(" and ")
  if parties.size == 1 { "the party of {words}" } else { "the parties of {words}" }
}

pub fn why_carried(sheet: Sheet, party: Party, edge: Int) -> Text {
  number = sheet.cake.edges[edge].number else panic("only a number can carry a mark")
  if number == 0 { return "A 0 means that no plan cuts here." }
  if number == 3 { return "A 3 means that all three plans cut here." }

  is_cut = sheet.shown(party, edge) == :cut
  cause: Mark = if is_cut { :iced } else { :cut }
  others = name_parties(Party.all.filter(other => sheet.own(other, edge) == cause))
  if is_cut {
    "You iced this {number} for {others}, so it has to be cut here."
  } else {
    "You cut this {number} for {others}, so it can’t be cut here too."
  }
}

pub const why_firm = "That mark is firm, so it can’t be changed until the trial ends."

pub fn describe_check(mistakes: Int, has_trial: Bool) -> Text {
  verdict: Text = match mistakes {
    0 => "No mistakes so far."
    1 => "1 of your marks is wrong."
    else => "{mistakes} of your marks are wrong."
  }

  if has_trial { "{verdict} Pencil marks aren’t checked." } else { verdict }
}

pub fn describe_slips(slips: Int) -> Text {
  if slips == 0 { "No slips" } else { slips.with_noun("slip", "slips") }
}

// What a screen reader says of the cursor.
pub fn describe_spot(sheet: Sheet, party: Party, spot: Spot) -> Text {
  if square_at(sheet.cake, spot) is some(at) {
    square = sheet.cake.squares[at]
    return "Row {address(square)}: {square.cherries.with_noun("cherry", "cherries")}."
  }

  at = edge_at(sheet.cake, spot) else return ""
  edge = sheet.cake.edges[at]
  side = if spot.x % 2 == 0 { "right of" } else { "below" }
  number = if edge.number is some(cuts) { "number {cuts}" } else { "no number" }
  mark =
    "{sheet.shown(party, at).name}{if sheet.is_in_pencil(party, at) { " in pencil" } else { "" }}"
  "Edge {side} row {address(sheet.cake.squares[edge.first])}: {number}, {mark}."
}

fn address(square: Square) -> Text { "{square.row + 1}, column {square.column + 1}" }
