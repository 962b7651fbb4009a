// Cakes that are baked to order. An id such as "tricky-4821" always gives the same cake, so its
// address can be sent to a friend.
import ../rules/drawing { draw_cake }
import ./bake { Recipe, bake }
import ./menu { Dish, Level }

pub const levels: List<Level> = [:gentle, :tricky, :devious]

pub const seed_count = 1_000_000

// Not every outline can be shared three ways, and `bake` would never finish with one that can't.
const small_tins: List<Text> = [
  "######/######/######/######",
  "  ##  / #### /######/######/ #### /  ##  ",
  "#####/#####/## ##/#####/#####",
  "  ##  / #### /######/######/######",
]

const large_tins: List<Text> = [
  "######/######/######/######/######/######",
  "### ###/#######/#######/#######/ ##### /  ###  /   #   ",
  "  ###  / ##### /#######/### ###/#######/ ##### /  ###  ",
  "  ####  /  ####  / ###### / ###### /########/########",
]

const numbers_on_a_gentle_cake = 24

pub data Order { level: Level, seed: Size }

pub fn Order.id(self) -> Text { "{@level.name}-{@seed}" }

pub fn read_order(id: Str) -> Order? {
  (name, digits) = id.cut('-')
  level = try Level.from_name(name)
  seed = try Size.of(try (try digits).to_int())
  if levels.has(level) and seed < seed_count { Order { level, seed } } else { none }
}

pub fn fill(order: Order) -> Dish {
  tins = if order.level == :devious { large_tins } else { small_tins }
  recipe = Recipe {
    tin: tins[order.seed % tins.size],
    cherries: if order.level == :gentle { 12 } else { 24 },
    effort: order.level.effort,
    fewest_numbers: if order.level == :gentle { numbers_on_a_gentle_cake } else { 0 },
  }

  Dish {
    id: order.id(),
    name: "Fresh Bake {order.seed}",
    level: order.level,
    drawing: draw_cake(bake(recipe, order.seed)),
  }
}
