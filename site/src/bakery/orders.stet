// Cakes that are baked to order. An id such as "tricky-4821" always gives the same cake, so its
// address can be sent to a friend.
import ../rules/answer { is_only_answer }
import ../rules/cake { Cake }
import ../rules/drawing { draw_cake, read_cake }
import ../solver/solve { solve }
import ./bake { Recipe, bake }
import ./menu { Dish, Level }

pub const levels: List<Level> = [:gentle, :tricky, :devious]

pub const seed_count = 1_000_000

// Not every outline can be shared three ways, and `bake` would never finish with one that can't.
const small_tins: List<Text> = [
  "######/######/######/######",
  "  ##  / #### /######/######/ #### /  ##  ",
  "#####/#####/## ##/#####/#####",
  "  ##  / #### /######/######/######",
]

const large_tins: List<Text> = [
  "######/######/######/######/######/######",
  "### ###/#######/#######/#######/ ##### /  ###  /   #   ",
  "  ###  / ##### /#######/### ###/#######/ ##### /  ###  ",
  "  ####  /  ####  / ###### / ###### /########/########",
]

const numbers_on_a_gentle_cake = 24

pub data Order { level: Level, seed: Size }

pub fn Order.id(self) -> Text { "{@level.name}-{@seed}" }

pub fn Order.name(self) -> Text { "Fresh Bake {@seed}" }

pub fn read_order(id: Str) -> Order? {
  (name, digits) = id.cut('-')
  level = try Level.from_name(name)
  seed = try Size.of(try (try digits).to_int())
  if levels.has(level) and seed < seed_count { Order { level, seed } } else { none }
}

// The easiest level at which the cake can be deduced.
pub fn level_of(cake: Cake) -> Level? {
  claim if result is some(level) { is_as_hard_as(level, cake) }

  levels.first_where(level => solve(cake, level.effort) is not none)
}

spec fn is_as_hard_as(level: Level, cake: Cake) -> Bool {
  solve(cake, level.effort) is some(answer)
    and is_only_answer(answer, cake)
    and every easier: Level {
      easier.effort >= level.effort or solve(cake, easier.effort) is none
    }
}

// Now and then a cake comes out easier than was ordered. Baking another would change what its
// address gives, so it's labeled as what it is.
pub fn fill(order: Order) -> Dish {
  claim result.id == order.id() and is_as_hard_as(result.level, result.cake())

  tins = if order.level == :devious { large_tins } else { small_tins }
  recipe = Recipe {
    tin: tins[order.seed % tins.size],
    cherries: if order.level == :gentle { 12 } else { 24 },
    effort: order.level.effort,
    fewest_numbers: if order.level == :gentle { numbers_on_a_gentle_cake } else { 0 },
  }

  drawing = draw_cake(bake(recipe, order.seed))
  cake = read_cake(drawing) else panic("a cake's drawing should be readable")
  level = level_of(cake) else panic("a baked cake should be solvable")
  Dish { id: order.id(), name: order.name(), level, drawing }
}
