import random
import ../bakery/menu { Dish, menu }
import ../bakery/orders { Order, fill, levels }
import ../rules/helpers { between }
import ../rules/judge { judge }
import ../solver/solve { deduce }

fn lesson_sheet() -> Sheet { Sheet(menu[0].cake()) }

// Scatters marks that are mostly right, as a player who guesses might.
fn half_played(solution: Sheet, moves: Int, seed: Int, trial_at: Int?) -> Sheet {
  var sheet = Sheet(solution.cake), rng = random.new(seed)
  for move in 0..moves {
    if move == trial_at { sheet.start_trial() }
    (party, edge) = (Party.all[rng.below(3)], rng.below(sheet.marks.size))
    sheet.put(
      party,
      edge,
      if rng.chance(0.1) { Mark.all[rng.below(3)] } else { solution.shown(party, edge) },
    )
  }

  sheet
}

fn wrong_marks(sheet: Sheet, solution: Sheet) -> Int {
  Party.all.sum(
    party => sheet.cake.all_edges().count(
      edge => sheet.own(party, edge) != :open
        and sheet.own(party, edge) != solution.shown(party, edge)
    )
  )
}

fn follow_to_the_end(dish: Dish, moves: Int, seed: Int, trial_at: Int? = none) {
  solution = deduce(dish.cake(), dish.level.effort)
  var sheet = half_played(solution, moves, seed, trial_at)
  while judge(sheet) is none {
    hint = find_hint(sheet, dish.level, :three) else panic("there should be a hint")
    for (edge, mark) in hint.marks {
      right = solution.shown(hint.party, edge)
      expect if mark == :open { sheet.own(hint.party, edge) != right } else { mark == right }
    }

    expect hint.takes_back == (sheet.has_trial() and wrong_marks(sheet.firm(), solution) > 0)
    before = copy sheet
    follow_hint(edit sheet, hint)
    expect sheet != before
  }
}

test "hints lead to the end of every house cake, from wherever the player has got to" {
  set_time_limit(2m)
  seed = each(0, 1, 4)
  follow_to_the_end(each(menu), 8 * seed, seed)
}

test "hints lead to the end of every house cake from the middle of a trial" {
  set_time_limit(2m)
  (seed, trial_at) = each((1, 4), (4, 30))
  follow_to_the_end(each(menu), 60, seed, trial_at: trial_at)
}

test "hints lead to the end of a fresh cake from each tin, at each level" {
  set_time_limit(3m)
  seed = each(0..4)
  dish = fill(Order { level: each(levels), seed })
  for moves in [0, 12, 60] { follow_to_the_end(dish, moves, seed) }
}

test "a hint lasts while it's being followed, and no longer" {
  hint = find_hint(lesson_sheet(), :lesson, :three) else panic("there should be a hint")
  expect hint.party == :six and hint.marks.size == 3

  var sheet = lesson_sheet()
  sheet.put(:six, hint.marks[0].0, :cut)
  expect hint.remainder(lesson_sheet(), sheet)?.marks == hint.marks[1..].list()

  var strayed = copy sheet
  strayed.put(:three, between(sheet.cake, 0, 1), :cut)
  expect hint.remainder(lesson_sheet(), strayed) is none

  follow_hint(edit sheet, hint)
  expect hint.remainder(lesson_sheet(), sheet) is none
}
