import ../rules/judge { judge }
import ../solver/brute_force { all_solutions }
import ../solver/solve { deduce }

test "every tin at every level gives a cake with one solution, which can be deduced" {
  set_time_limit(3m)
  order = Order { level: each(levels), seed: each(0..4) }
  cake = fill(order).cake()
  expect judge(deduce(cake, order.level.effort)) is not none
  expect all_solutions(cake).size == 1
}

test "a fresh cake is as hard as was ordered, so the level below can't finish it" {
  set_time_limit(3m)
  (level, effort_below) = each((Level.tricky, 0), (Level.devious, 5))
  dish = fill(Order { level, seed: each(4..8) })
  expect dish.level == level
  expect solve(dish.cake(), effort_below) is none
}

test "a cake that comes out easier than was ordered says so" {
  set_time_limit(2m)
  dish = fill(Order { level: :devious, seed: 9013 })
  expect (dish.id, dish.level) == ("devious-9013", :tricky)
}

test "an order is read back from its id" {
  order = Order { level: each(levels), seed: each(0, 4821, 999_999) }
  expect read_order(order.id()) == order
}

test "other ids aren't orders" {
  id = each("", "loaf", "tricky", "tricky-", "tricky--1", "tricky-1000000", "lesson-1", "hard-1")
  expect read_order(id) is none
}
