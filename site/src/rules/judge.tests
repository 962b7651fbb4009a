import ./helpers { between, cake_from, cut_into, plain_drawing }

fn cut_up(drawing: Str, party: Party, pieces: Str) -> Sheet {
  var sheet = Sheet(cake_from(drawing))
  cut_into(edit sheet, party, pieces)
  sheet
}

fn cut_three_ways(drawing: Str) -> Sheet {
  var sheet = cut_up(drawing, :three, "aaaa bbbb cccc")
  cut_into(edit sheet, :four, "abcd abcd abcd")
  cut_into(edit sheet, :six, "aabb ccdd eeff")
  sheet
}

test "pieces of any shape are fair if they're equal" {
  sheet = cut_up(plain_drawing, :three, "aaab cabb cccb")
  expect fair_plan(sheet, :three) == [0, 0, 0, 3, 4, 0, 3, 3, 4, 4, 4, 3]
  expect fair_plan(sheet, :four) is none
}

test "pieces of the wrong size, or that only meet at a corner, aren't fair" {
  expect fair_plan(cut_up(plain_drawing, :three, "aaaa abbb cccc"), :three) is none
  expect fair_plan(cut_up(plain_drawing, :three, "abab baba cccc"), :three) is none
  expect fair_plan(cut_up(plain_drawing, :three, "aabb ccdd eeff"), :three) is none
}

test "pieces of equal size aren't fair if one has more cherries" {
  lopsided = "% o o o\n\n. o o o\n\no o o o"
  expect fair_plan(cut_up(lopsided, :three, "aaaa bbbb cccc"), :three) is none
  expect fair_plan(cut_up(lopsided, :four, "abcd abcd abcd"), :four) is not none
}

test "a cut that stops inside a piece spoils the plan" {
  var sheet = cut_up(plain_drawing, :three, "aabb aabb cccc")
  expect fair_plan(sheet, :three) is not none
  sheet.put(:three, between(sheet.cake, 0, 1), :cut)
  expect fair_plan(sheet, :three) is none
}

test "three fair plans are served only if they meet the numbers" {
  expect judge(cut_three_ways("o1o2o o\n2\no o o o\n\no o o o")) is not none

  short = cut_three_ways("o2o2o o\n2\no o o o\n\no o o o")
  expect Party.all.all(party => fair_plan(short, party) is not none)
  expect unmet_numbers(short) == [between(short.cake, 0, 1)]
  expect judge(short) is none
}

test "two fair plans aren't enough" {
  var sheet = cut_three_ways(plain_drawing)
  sheet.put(:four, between(sheet.cake, 0, 1), :open)
  expect judge(sheet) is none
}
