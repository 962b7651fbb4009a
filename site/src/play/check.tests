import ../bakery/menu { menu }
import ../rules/marks { Mark }
import ../solver/solve { deduce }

test "every possible mark on a house cake counts if it's wrong and firm, and not otherwise" {
  set_time_limit(2m)
  dish = each(menu)
  solution = deduce(dish.cake(), dish.level.effort)
  var sheet = Sheet(solution.cake), wrong = 0
  mark = each(Mark.cut, Mark.iced)
  for party in Party.all {
    if party == :six { sheet.start_trial() }
    for edge in 0..sheet.marks.size {
      is_made = sheet.put(party, edge, mark)
      if is_made and party != :six and solution.shown(party, edge) != mark { wrong += 1 }
    }

    expect count_mistakes(sheet, dish.level) == wrong
  }

  expect wrong > 0 and count_mistakes(solution, dish.level) == 0
}
