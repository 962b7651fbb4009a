import ../rules/helpers { between, cake_from, cut_into, ice, lopsided_drawing, numbered_drawing }
import ../rules/survey { Survey }

// The party of three's share is four squares and four cherries.
fn complaint_about(path: [Int]) -> Text {
  var sheet = Sheet(cake_from(lopsided_drawing))
  ice(edit sheet, :three, path)
  survey = Survey(sheet, :three)
  survey.troubles().map(trouble => describe_trouble(trouble, survey.share)).join(" ")
}

test complaint_about {
  [0, 1]          => ""
  [0, 1, 2]       => "Too many cherries: 3 of 4 squares, 5 of 4 cherries."
  [2, 3, 7, 6]    => "Too few cherries: 4 of 4 squares, 1 of 4 cherries."
  [2, 3, 7, 6, 5] => "Too big: 5 of 4 squares, 2 of 4 cherries."
}

test "a mark that it took two plans to carry names them both" {
  var sheet = Sheet(cake_from(numbered_drawing))
  (zero, one, two) =
    (between(sheet.cake, 0, 1), between(sheet.cake, 1, 2), between(sheet.cake, 2, 3))
  for party in [Party.three, Party.six] {
    sheet.put(party, one, :iced)
    sheet.put(party, two, :cut)
  }

  expect why_carried(sheet, :four, zero) == "A 0 means that no plan cuts here."
  expect why_carried(sheet, :four, one)
    == "You iced this 1 for the parties of three and six, so it has to be cut here."
  expect why_carried(sheet, :four, two)
    == "You cut this 2 for the parties of three and six, so it can’t be cut here too."
}

test "a share that's been cut out is complained of if a cut runs into it" {
  var sheet = Sheet(cake_from(lopsided_drawing))
  cut_into(edit sheet, :three, "aaaa bbaa bbaa")
  sheet.put(:three, between(sheet.cake, 4, 5), :cut)
  survey = Survey(sheet, :three)
  expect survey.troubles().map(trouble => describe_trouble(trouble, survey.share))
    == ["A stray cut runs into this piece."]
  expect survey.troubles().map(trouble => trouble.group.squares) == [[4, 5, 8, 9]]
}
