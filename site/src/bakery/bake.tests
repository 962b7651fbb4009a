import ../solver/brute_force { all_solutions, has }
import ../solver/solve { deduce }

const tray = Recipe { tin: "######/######/######/######", cherries: 12, effort: 6 }
const ring = Recipe { tin: "#####/#####/## ##/#####/#####", cherries: 24, effort: 0 }

test "a baked cake follows its recipe, and has exactly one solution" {
  recipe = each(tray, ring)
  cake = bake(recipe, each(0..6))
  expect (cake.squares.size, cake.cherries()) == (24, recipe.cherries)
  expect all_solutions(cake).size == 1
}

test "a seed always gives the same cake, and another seed gives another" {
  expect bake(ring, 1) == bake(ring, 1)
  expect bake(ring, 1) != bake(ring, 2)
}

test "a recipe can keep more numbers than are needed" {
  cake = bake(Recipe { ..ring, fewest_numbers: 30 }, 1)
  expect cake.edges.count(edge => edge.number is not none) == 30
}

// A cake with one solution could hide a lucky guess, so this takes numbers away until there are
// many.
test "whatever is deduced is true of every solution" {
  seed = each(0..12)
  var rng = random.new(seed)
  cake = with_numbers(bake(ring, seed), edge => if rng.chance(0.7) { edge.number } else { none })
  sheet = deduce(cake, 40)
  solutions = all_solutions(cake)
  expect not solutions.is_empty()
  for party in Party.all {
    for edge, mark in sheet.layer(party) {
      if mark == :open { continue }
      expect solutions.all(cuts => has(cuts[Int(party)], edge) == (mark == :cut))
    }
  }
}
