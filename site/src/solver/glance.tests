import ../rules/helpers { between, cake_from, cut_into, ice }
import ../rules/sheet { Sheet }

// The party of three's share is four squares and four cherries.
fn unnumbered_sheet() -> Sheet { Sheet(cake_from("% o o .\n\no % . .\n\no o o %")) }

fn steps_for(sheet: Sheet) -> List<(Reason, List<(Int, Mark)>)> {
  glance(Survey(sheet, :three)).map(step => (step.reason, step.marks))
}

test "a blank plan gives nothing away" { expect steps_for(unnumbered_sheet()).is_empty() }

test "a corner that's cut on one side has one way out" {
  var sheet = unnumbered_sheet()
  sheet.put(:three, between(sheet.cake, 2, 3), :cut)
  expect steps_for(sheet) == [(:one_way_out, [(between(sheet.cake, 3, 7), :iced)])]
}

test "a patch is cut from a square that would give it too many cherries" {
  var sheet = unnumbered_sheet()
  ice(edit sheet, :three, [0, 1])
  expect steps_for(sheet)
    == [(:cant_merge(:too_many_cherries), [(between(sheet.cake, 1, 5), :cut)])]
}

test "a patch is cut from a square that would fill it with too few cherries" {
  var sheet = unnumbered_sheet()
  ice(edit sheet, :three, [3, 7, 6])
  expect steps_for(sheet).has((:cant_merge(:too_few_cherries), [(between(sheet.cake, 5, 6), :cut)]))
}

test "a whole piece is finished before anything else" {
  var sheet = unnumbered_sheet()
  cut_into(edit sheet, :three, "aaaa bbbb bbbb")
  expect steps_for(sheet)[0]
    == (:whole_piece, [0, 1, 2].map(square => (between(sheet.cake, square, square + 1), Mark.iced)))
}
