import json
import ../rules/sheet { Sheet }
import ../solver/solve { deduce }
import ./progress { by_hand, little_loaf }

type Move = mark | clear | solve

const ids = ["gentle-7", "tricky-7", "devious-12", "gentle-100", "loaf"]

type Which = Int where 0 <= it < 5

fn listed(progress: Progress) -> List<Text> { fresh_cakes(progress).map(order => order.id()) }

test "fresh cakes are listed as a plain model has them" (moves: List<(Which, Move, Bool)>) {
  var marked = Sheet(little_loaf())
  marked.put(:three, 0, :cut)
  (blank, solved) = (Sheet(little_loaf()), deduce(little_loaf(), 0))

  var progress = Progress {}, started = List<Text>(), served = List<Text>()
  var last_moves = List.filled(ids.size, Move.clear)
  for (which, move, has_trial) in moves {
    id = ids[which]
    var sheet = match move {
      :mark => copy marked
      :clear => copy blank
      :solve => copy solved
    }

    if has_trial { sheet.start_trial() }
    progress.record(id, by_hand(sheet))

    // The same move again leaves the same marks, as Try and Keep do.
    if move != last_moves[which] {
      is_served = move == :solve or served.has(id)
      started.retain(other => other != id)
      served.retain(other => other != id)
      if is_served { served.insert(0, id) } else if move == :mark { started.insert(0, id) }
    }

    last_moves[which] = move
    expect listed(progress) == (started + served).filter(other => other != "loaf")
  }
}

test "cakes from before the list follow those changed since, and hold still when one is cleared" {
  var progress = json.decode<Progress>(
    `{"marks":{"tricky-3":"|","gentle-10":"|","devious-1":"|","gentle-9":"|","gentle-2":"|"},`
      + `"served":["devious-5","gentle-2"]}`
  )
  expect listed(progress)
    == ["gentle-9", "gentle-10", "tricky-3", "devious-1", "gentle-2", "devious-5"]

  var marked = Sheet(little_loaf())
  marked.put(:three, 0, :cut)
  progress.record("tricky-3", by_hand(Sheet(little_loaf())))
  progress.record("tricky-8", by_hand(marked))
  progress.record("devious-5", by_hand(marked))
  expect listed(progress)
    == ["tricky-8", "gentle-9", "gentle-10", "devious-1", "devious-5", "gentle-2"]
}

test "a damaged save lists no cake twice, and none that couldn't be opened" {
  progress = Progress {
    served: ["gentle-7", "gentle-007", "gentle-7", "lesson-1", "tricky-1000000", "trifle", ""],
    changed: ["tricky-2", "gentle-7", "gentle-7"],
  }

  expect listed(progress) == ["gentle-7"]
}
