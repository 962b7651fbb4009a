// Bakes new puzzles: scatter the cherries, draw three fair plans, count their cuts, and then rub
// out numbers for as long as the cake can still be solved by deduction.
import random { Rng }
import ../rules/answer { Feast, Plan }
import ../rules/cake { Cake, Edge, Number, Square }
import ../rules/groups { groups }
import ../rules/judge { separates }
import ../rules/party { Party }
import ../rules/survey { is_whole_shares }
import ../solver/solve { solve }

pub data Recipe {
  // The cake's outline, as rows with a "/" between them, in which each "#" is a square.
  tin: Text,
  cherries: Int,
  // The most shapes that the player should have to picture at once.
  effort: Int,
  // No more numbers are rubbed out once there are this few.
  fewest_numbers: Int = 0,
}

// The same recipe and seed always give the same cake.
pub fn bake(recipe: Recipe, seed: Int) -> Cake {
  claim is_solvable(result, recipe)

  var rng = random.new(seed)
  loop {
    plain = scatter_cherries(recipe, edit rng)
    feast = random_feast(plain, edit rng) else continue
    numbered = with_numbers(
      plain,
      edge => Number.of(Party.all.count(party => separates(feast.plan(party), edge))),
    )
    if is_solvable(numbered, recipe) { return rub_out_numbers(numbered, recipe, edit rng) }
  }
}

fn scatter_cherries(recipe: Recipe, edit rng: Rng) -> Cake {
  var squares = List<Square>()
  for row, line in recipe.tin.split('/').list() {
    for column, symbol in line.bytes {
      if symbol == '#' { squares.push(Square { column, row }) }
    }
  }

  // Each square has two places for a cherry.
  places = List.filled_by(2 * squares.size, place => place / 2)
  for square in rng.sample(places, recipe.cherries) { squares[square].cherries += 1 }
  Cake.of(squares, (_, _) => none) else panic("a recipe should make a cake that can be shared")
}

fn random_feast(cake: Cake, edit rng: Rng) -> Feast? {
  Feast {
    three: try random_plan(cake, :three, edit rng),
    four: try random_plan(cake, :four, edit rng),
    six: try random_plan(cake, :six, edit rng),
  }
}

const unclaimed = -1
const attempts_per_plan = 400
const attempts_per_piece = 30

// Cuts off one random piece after another, and starts again if it gets into a corner.
fn random_plan(cake: Cake, party: Party, edit rng: Rng) -> Plan? {
  var plan = List.filled(cake.squares.size, unclaimed), misses = 0
  for _ in 0..attempts_per_plan {
    start = plan.find(unclaimed) else return plan
    grown = with_random_piece(cake, plan, start, cake.share(party).squares, edit rng)
    (areas, _) = groups(cake, cake.edges.map(edge => not separates(grown, edge)))
    if areas.all(area => is_whole_shares(area.portion, cake.share(party))) {
      (plan, misses) = (grown, 0)
    } else if misses == attempts_per_piece {
      plan.fill(unclaimed)
      misses = 0
    } else {
      misses += 1
    }
  }

  none
}

fn with_random_piece(cake: Cake, plan: [Int], start: Int, size: Int, edit rng: Rng) -> Plan {
  var grown = plan.list()
  grown[start] = start
  for _ in 1..size {
    frontier = cake.edges.filter(
      edge => min(grown[edge.first], grown[edge.second]) == unclaimed
        and max(grown[edge.first], grown[edge.second]) == start
    )
    edge = rng.choice(frontier) else panic("every unclaimed area should hold whole shares")
    grown[edge.first] = start
    grown[edge.second] = start
  }

  grown
}

fn with_numbers(cake: Cake, number_on: fn(Edge) -> Number?) -> Cake {
  Cake.of(
    cake.squares,
    (first, second) => number_on(
      try cake.edges.first_where(edge => edge.first == first and edge.second == second)
    ),
  ) else panic("the squares are those of a cake")
}

fn is_solvable(cake: Cake, recipe: Recipe) -> Bool { solve(cake, recipe.effort) is not none }

fn rub_out_numbers(numbered: Cake, recipe: Recipe, edit rng: Rng) -> Cake {
  proved require is_solvable(numbered, recipe)
  claim is_solvable(result, recipe)

  var cake = numbered, order = numbered.edges
  rng.shuffle(edit order)

  // A 0 or a 3 says the same of every plan. The 1s and 2s are what link them, so those go last.
  if recipe.effort > 0 { order.sort_by(edge => edge.number == 1 or edge.number == 2) }
  for target in order {
    if cake.edges.count(edge => edge.number is not none) <= recipe.fewest_numbers { break }
    sparser = with_numbers(cake, edge => if edge == target { none } else { edge.number })
    if is_solvable(sparser, recipe) { cake = sparser }
  }

  cake
}
