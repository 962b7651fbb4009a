import ./helpers { between, cake_from, cut_into, ice, lopsided_drawing }

fn lopsided_sheet() -> Sheet { Sheet(cake_from(lopsided_drawing)) }

fn faults_after_icing(path: [Int]) -> List<Fault> {
  var sheet = lopsided_sheet()
  ice(edit sheet, :three, path)
  Survey(sheet, :three).troubles().map(trouble => trouble.fault)
}

test "a blank plan has no pieces and no troubles" {
  survey = Survey(lopsided_sheet(), :three)
  expect (survey.patches.size, survey.areas.size) == (12, 1)
  expect survey.pieces().is_empty() and survey.troubles().is_empty()
}

test "icing that can't become a piece is a trouble" {
  expect faults_after_icing([0, 1]) == []
  expect faults_after_icing([0, 1, 2]) == [:too_many_cherries]
  expect faults_after_icing([2, 3, 7, 6]) == [:too_few_cherries]
  expect faults_after_icing([2, 3, 7, 6, 5]) == [:too_big]
}

test "icing round a cut is a trouble, and not a piece" {
  var sheet = lopsided_sheet()
  ice(edit sheet, :three, [4, 8, 9, 5])
  sheet.put(:three, between(sheet.cake, 4, 5), :cut)
  survey = Survey(sheet, :three)
  expect survey.troubles().map(trouble => trouble.fault) == [:cut_through]
  expect survey.pieces().is_empty()
}

test "cutting off something other than whole shares is a trouble" {
  pieces = each("abbb bbbb bbbb", "aaaa bbbb bbbb")
  var sheet = lopsided_sheet()
  cut_into(edit sheet, :three, pieces)
  [trouble] = Survey(sheet, :three).troubles() else panic("there should be one trouble")
  expect trouble.fault == :unshareable
  expect trouble.group.squares.size == pieces.bytes.count(letter => letter == 'a')
}

test "a piece is found whether it's iced or cut out, and only once if it's both" {
  var sheet = lopsided_sheet()
  ice(edit sheet, :six, [4, 8])
  ice(edit sheet, :six, [7, 11])
  cut_into(edit sheet, :six, "aaaa aaab accb")
  survey = Survey(sheet, :six)
  pieces = survey.pieces()
  expect pieces.map(piece => piece.squares) == [[4, 8], [7, 11], [9, 10]]
  expect pieces.map(piece => survey.finishing_marks(piece)) == [
    [(between(sheet.cake, 0, 4), :cut), (between(sheet.cake, 4, 5), :cut)],
    [],
    [(between(sheet.cake, 9, 10), :iced)],
  ]
}
