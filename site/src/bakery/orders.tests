import ../rules/judge { judge }
import ../solver/brute_force { all_solutions }
import ../solver/solve { deduce }

test "every tin at every level gives a cake with one solution, which can be deduced" {
  set_time_limit(3m)
  order = Order { level: each(levels), seed: each(0..4) }
  cake = fill(order).cake()
  expect judge(deduce(cake, order.level.effort)) is not none
  expect all_solutions(cake).size == 1
}

test "an order is read back from its id" {
  order = Order { level: each(levels), seed: each(0, 4821, 999_999) }
  expect read_order(order.id()) == order
}

test "other ids aren't orders" {
  id = each("", "loaf", "tricky", "tricky-", "tricky--1", "tricky-1000000", "lesson-1", "hard-1")
  expect read_order(id) is none
}
