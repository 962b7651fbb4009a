import ../rules/helpers { between, cake_from }
import ../rules/judge { judge }
import ./brute_force { all_solutions, has }

const tray = """
  o . % . . .
  1 0
  o . .2. o0.
  1   2     0
  .0. o . o o
    1   2
  .0% .2% .0.
  """

test "the brute force finds the known numbers of tilings" {
  // A 3 by 4 rectangle has 11 tilings by dominoes, 23 by trominoes and 23 by tetrominoes.
  expect all_solutions(cake_from("o o o o\n\no o o o\n\no o o o")).size == 11 * 23 * 23
}

test "deduction reaches a cake's only solution" {
  cake = cake_from(tray)
  [solution] = all_solutions(cake) else panic("there should be one solution")
  sheet = deduce(cake, 8)
  expect judge(sheet) is not none
  for party in Party.all {
    for edge, mark in sheet.layer(party) {
      expect mark == if has(solution[Int(party)], edge) { :cut } else { :iced }
    }
  }
}

test "a harder cake can't be solved at a glance" {
  expect judge(deduce(cake_from(tray), 0)) is none
}

test "the shapes of a piece leave out those that would strand a square" {
  // Of the corner's three shapes, [0, 1, 5] would strand square 4, and [0, 4, 5] square 1.
  var sheet = Sheet(cake_from("o o o o\n\no o o o\n\no o o o"))
  sheet.put(:four, between(sheet.cake, 4, 8), :cut)
  sheet.put(:four, between(sheet.cake, 1, 2), :cut)
  step = ponder(Survey(sheet, :four), 3)[0]
  expect step.reason == :few_shapes([[0, 1, 4]])
  expect step.marks == [
    (between(sheet.cake, 0, 1), :iced),
    (between(sheet.cake, 0, 4), :iced),
    (between(sheet.cake, 1, 5), :cut),
    (between(sheet.cake, 4, 5), :cut),
  ]
  expect step.effort == 3
}
