// The list "Your fresh cakes", in Cakes.
import ../bakery/orders { Order, read_order, seed_count }
import ./progress { Progress }

// The fresh cakes that have marks or have been served, in the order that Cakes lists them.
pub fn fresh_cakes(progress: Progress) -> List<Order> {
  claim every order: Order {
    result.has(order)
      == (can_be_ordered(order)
        and (progress.marks.has(order.id()) or progress.served.has(order.id())))
  }

  claim result.all_distinct(order => order)
  claim every later in 0..result.size {
    every earlier in 0..later {
      may_come_before(progress, result[earlier].id(), result[later].id())
    }
  }

  // An entry's address leads to its own cake.
  claim every order in result { read_order(order.id()) == order }

  var orders = List<Order>()
  ids = progress.marks.keys() + progress.served
  for at, id in ids {
    invariant every order: Order {
      orders.has(order) == (can_be_ordered(order) and ids[..at].has(order.id()))
    }

    if order_saved_as(id) is some(order) and not orders.has(order) { orders.push(order) }
  }

  // A save from before the list has no `changed`. The level and the seed hold its cakes steady,
  // which the Map's order wouldn't.
  orders.sort_by(
    order => (
      progress.served.has(order.id()),
      -recency(progress, order.id()),
      Int(order.level),
      order.seed,
    )
  )
  orders
}

spec fn can_be_ordered(order: Order) -> Bool { order.level != :lesson and order.seed < seed_count }

spec fn may_come_before(progress: Progress, first: Str, second: Str) -> Bool {
  if progress.served.has(first) != progress.served.has(second) {
    return progress.served.has(second)
  }

  // Whenever the second's marks changed, the first's changed then or later.
  every at, id in progress.changed {
    id != second or any since in at..progress.changed.size { progress.changed[since] == first }
  }
}

// "gentle-007" is an address too, but its marks are kept under "gentle-7".
fn order_saved_as(id: Str) -> Order? {
  claim every order: Order {
    (result == order) == (can_be_ordered(order) and order.id() == id)
  }

  order = try read_order(id)
  if order.id() == id { order } else { none }
}

fn recency(progress: Progress, id: Str) -> Int {
  progress.changed.find_last_where(other => other == id) else -1
}
