// Fetches or bakes the cake that the address names, so that Back and bookmarks work.
import router
import worker
import ../bakery/menu { Level, house_dish, menu }
import ../bakery/orders { Order, fill, read_order, seed_count }
import ./bookmark
import ./game
import ./remarks
import ./save

pub var is_baking = false

task follow_address {
  restart on router.query("cake")

  @is_baking = false
  wanted = router.query("cake") else {
    last = bookmark.id
    router.replace("?cake={if last.is_empty() { menu[0].id } else { last }}")
    return
  }

  if house_dish(wanted) is some(dish) {
    game.open(dish)
  } else if read_order(wanted) is some(order) {
    @is_baking = true

    // Without a worker the page stands still while it bakes, which is better than no cake.
    game.open(await worker.run(() => fill(order)) else fill(order))
    @is_baking = false
  } else {
    game.open(menu[0])
    remarks.tell("That cake isn’t on the menu, so here’s another.")
  }

  bookmark.move_to_open_cake()
}

pub fn order_fresh(level: Level) {
  router.push("?cake={Order { level, seed: Random.below(seed_count) }.id()}")
}

// After a house cake comes the next that hasn't been served. Once they all have, or after a fresh
// cake, comes a fresh one.
pub fn go_to_next() {
  if read_order(game.dish.id) is some(order) { return order_fresh(order.level) }
  at = menu.find_where(dish => dish.id == game.dish.id) else panic("it should be a house cake")
  var later = copy menu
  later.rotate_left(at)
  next = later.first_where(dish => not save.progress.served.has(dish.id))
    else return order_fresh(:tricky)
  router.push("?cake={next.id}")
}
