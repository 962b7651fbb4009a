import json
import ../bakery/menu { menu }
import ../solver/solve { deduce }

type LoafEdge = Int where 0 <= it < 17

fn little_loaf() -> Cake { menu[0].cake() }

fn by_hand(sheet: Sheet) -> Attempt { Attempt(sheet, :gentle, false) }

test "whatever marks are kept come back the same" (moves: List<(Party, LoafEdge, Mark)>) {
  var sheet = Sheet(little_loaf()), progress = Progress {}
  for (party, edge, mark) in moves {
    sheet.put(party, edge, mark)
    progress.keep("loaf", by_hand(sheet))
  }

  expect progress.sheet_for("loaf", little_loaf()) == sheet
  expect progress.sheet_for("another", little_loaf()).is_blank()
}

test "a trial comes back the same, even an empty one" (
  before: List<(Party, LoafEdge, Mark)>,
  during: List<(Party, LoafEdge, Mark)>,
) {
  var sheet = Sheet(little_loaf()), progress = Progress {}
  for (party, edge, mark) in before { sheet.put(party, edge, mark) }
  sheet.start_trial()
  for (party, edge, mark) in during { sheet.put(party, edge, mark) }
  progress.keep("loaf", by_hand(sheet))
  expect progress.sheet_for("loaf", little_loaf()) == sheet
  expect progress.sheet_for("another", little_loaf()) == Sheet(little_loaf())

  sheet.keep_trial()
  progress.keep("loaf", by_hand(sheet))
  expect progress.sheet_for("loaf", little_loaf()) == sheet
}

test "a damaged trial leaves every mark firm" {
  var sheet = Sheet(little_loaf()), progress = Progress {}
  sheet.put(:three, 0, :cut)
  progress.keep("loaf", by_hand(sheet))
  progress.trials["loaf"] = "..."
  expect progress.sheet_for("loaf", little_loaf()) == sheet
}

test "marks that were saved for a cake of another size are ignored" {
  progress = Progress { marks: Map.of(["loaf"], id => (Text(id), "|".repeat(each(0, 50, 54)))) }
  expect progress.sheet_for("loaf", little_loaf()).is_blank()
}

test "a cake is listed as served once, and stays so" {
  var progress = Progress {}
  progress.keep("loaf", by_hand(Sheet(little_loaf())))
  expect progress.served.is_empty()
  for _ in 0..2 { progress.keep("loaf", by_hand(deduce(little_loaf(), 0))) }
  progress.keep("loaf", by_hand(Sheet(little_loaf())))
  expect progress.served == ["loaf"]
}

test "only a solve without help is served unaided, and nothing takes that away" {
  dish = menu[1]
  var progress = Progress {}
  (blank, solved) = (Sheet(dish.cake()), deduce(dish.cake(), 0))
  for (sheet, is_helped, is_unaided) in [
    (solved, true, false), (blank, false, false), (solved, false, true), (blank, true, true),
    (solved, true, true), (solved, false, true),
  ] {
    attempt = Attempt(sheet, dish.level, is_helped)
    progress.keep(dish.id, attempt)
    expect progress.attempt_at(dish, dish.cake()) == attempt
    expect progress.served == ["cupcake"] and progress.served_unaided.size == Int(is_unaided)
  }
}

test "the lesson, and the cakes that an older save started or served, begin as helped" {
  progress =
    json.decode<Progress>(`{"marks":{"cupcake":"|"},"served":["tray"],"changed":["sponge"]}`)
  helped = menu.filter(dish => progress.attempt_at(dish, dish.cake()).is_helped)
  expect helped.map(dish => dish.id) == ["loaf", "cupcake", "tray"]
}

type Move = mark | clear | solve

const ids = ["gentle-7", "tricky-7", "devious-12", "gentle-100", "loaf"]

type Which = Int where 0 <= it < 5

fn listed(progress: Progress) -> List<Text> { progress.fresh_cakes().map(order => order.id()) }

test "fresh cakes are listed as a plain model has them" (moves: List<(Which, Move, Bool)>) {
  var marked = Sheet(little_loaf())
  marked.put(:three, 0, :cut)
  (blank, solved) = (Sheet(little_loaf()), deduce(little_loaf(), 0))

  var progress = Progress {}, started = List<Text>(), served = List<Text>()
  var last_moves = List.filled(ids.size, Move.clear)
  for (which, move, has_trial) in moves {
    id = ids[which]
    var sheet = match move {
      :mark => copy marked
      :clear => copy blank
      :solve => copy solved
    }

    if has_trial { sheet.start_trial() }
    progress.keep(id, by_hand(sheet))

    // The same move again leaves the same marks, as Try and Keep do.
    if move != last_moves[which] {
      is_served = move == :solve or served.has(id)
      started.retain(other => other != id)
      served.retain(other => other != id)
      if is_served { served.insert(0, id) } else if move == :mark { started.insert(0, id) }
    }

    last_moves[which] = move
    expect listed(progress) == (started + served).filter(other => other != "loaf")
  }
}

test "an older save's cakes follow those changed since, and hold still when one is cleared" {
  var progress = json.decode<Progress>(
    `{"marks":{"tricky-3":"|","gentle-10":"|","devious-1":"|","gentle-9":"|","gentle-2":"|"},`
      + `"served":["devious-5","gentle-2"]}`
  )
  expect listed(progress)
    == ["gentle-9", "gentle-10", "tricky-3", "devious-1", "gentle-2", "devious-5"]

  var marked = Sheet(little_loaf())
  marked.put(:three, 0, :cut)
  progress.keep("tricky-3", by_hand(Sheet(little_loaf())))
  progress.keep("tricky-8", by_hand(marked))
  progress.keep("devious-5", by_hand(marked))
  expect listed(progress)
    == ["tricky-8", "gentle-9", "gentle-10", "devious-1", "devious-5", "gentle-2"]
}

test "a damaged save lists no cake twice, and none that couldn't be opened" {
  progress = Progress {
    served: ["gentle-7", "gentle-007", "gentle-7", "lesson-1", "tricky-1000000", "trifle", ""],
    changed: ["tricky-2", "gentle-7", "gentle-7"],
  }

  expect listed(progress) == ["gentle-7"]
}
