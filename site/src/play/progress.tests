import json
import ../bakery/menu { menu }
import ../rules/marks { Mark }
import ../rules/party { Party }
import ../solver/solve { deduce }

type LoafEdge = Int where 0 <= it < 17

pub fn little_loaf() -> Cake { menu[0].cake() }

pub fn by_hand(sheet: Sheet) -> Attempt { Attempt(sheet, :gentle, false) }

test "whatever marks are recorded come back the same" (moves: List<(Party, LoafEdge, Mark)>) {
  var sheet = Sheet(little_loaf()), progress = Progress {}
  for (party, edge, mark) in moves {
    sheet.put(party, edge, mark)
    progress.record("loaf", by_hand(sheet))
  }

  expect progress.sheet_for("loaf", little_loaf()) == sheet
  expect progress.sheet_for("another", little_loaf()).is_blank()
}

test "a trial comes back the same, even an empty one" (
  before: List<(Party, LoafEdge, Mark)>,
  during: List<(Party, LoafEdge, Mark)>,
) {
  var sheet = Sheet(little_loaf()), progress = Progress {}
  for (party, edge, mark) in before { sheet.put(party, edge, mark) }
  sheet.start_trial()
  for (party, edge, mark) in during { sheet.put(party, edge, mark) }
  progress.record("loaf", by_hand(sheet))
  expect progress.sheet_for("loaf", little_loaf()) == sheet
  expect progress.sheet_for("another", little_loaf()) == Sheet(little_loaf())

  sheet.keep_trial()
  progress.record("loaf", by_hand(sheet))
  expect progress.sheet_for("loaf", little_loaf()) == sheet
}

test "a damaged trial leaves every mark firm" {
  var sheet = Sheet(little_loaf()), progress = Progress {}
  sheet.put(:three, 0, :cut)
  progress.record("loaf", by_hand(sheet))
  progress.trials["loaf"] = "..."
  expect progress.sheet_for("loaf", little_loaf()) == sheet
}

test "marks that were saved for a cake of another size are ignored" {
  progress = Progress { marks: Map.of(["loaf"], id => (Text(id), "|".repeat(each(0, 50, 54)))) }
  expect progress.sheet_for("loaf", little_loaf()).is_blank()
}

test "a cake is listed as served once, and stays so" {
  var progress = Progress {}
  progress.record("loaf", by_hand(Sheet(little_loaf())))
  expect progress.served.is_empty()
  for _ in 0..2 { progress.record("loaf", by_hand(deduce(little_loaf(), 0))) }
  progress.record("loaf", by_hand(Sheet(little_loaf())))
  expect progress.served == ["loaf"]
}

test "only a solve without help is served unaided, and nothing takes that away" {
  dish = menu[1]
  var progress = Progress {}
  (blank, solved) = (Sheet(dish.cake()), deduce(dish.cake(), 0))
  for (sheet, is_helped, is_unaided) in [
    (solved, true, false), (blank, false, false), (solved, false, true), (blank, true, true),
    (solved, true, true), (solved, false, true),
  ] {
    attempt = Attempt(sheet, dish.level, is_helped)
    progress.record(dish.id, attempt)
    expect progress.attempt_at(dish, dish.cake()) == attempt
    expect progress.served == ["cupcake"] and progress.served_unaided.size == Int(is_unaided)
  }
}

test "the lesson, and the cakes that were started or served before trials, begin as helped" {
  progress =
    json.decode<Progress>(`{"marks":{"cupcake":"|"},"served":["tray"],"changed":["sponge"]}`)
  helped = menu.filter(dish => progress.attempt_at(dish, dish.cake()).is_helped)
  expect helped.map(dish => dish.id) == ["loaf", "cupcake", "tray"]
}
