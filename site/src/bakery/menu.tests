import ../rules/helpers { cake_from }
import ../rules/judge { judge }
import ../solver/brute_force { all_solutions }
import ../solver/solve { deduce }
import ./orders { level_of }

test "every house cake can be deduced at its level" {
  dish = each(menu)
  expect judge(deduce(cake_from(dish.drawing), dish.level.effort)) is not none
}

test "no house cake is easier than its label" {
  dish = each(menu)
  expect level_of(dish.cake()) == if dish.level == :lesson { Level.gentle } else { dish.level }
}

test "every house cake has exactly one solution" {
  set_time_limit(3m)
  expect all_solutions(cake_from(each(menu).drawing)).size == 1
}

test "no two house cakes have the same id" {
  expect Set.of(menu.map(dish => dish.id)).size == menu.size
}
