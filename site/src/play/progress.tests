import ../bakery/menu { menu }
import ../rules/helpers { cake_from }
import ../solver/solve { deduce }

type LoafEdge = Int where 0 <= it < 17

fn loaf() -> Cake { cake_from(menu[0].drawing) }

test "whatever marks are kept come back the same" (moves: List<(Party, LoafEdge, Mark)>) {
  var sheet = Sheet(loaf()), progress = Progress {}
  for (party, edge, mark) in moves {
    sheet.put(party, edge, mark)
    progress.keep("loaf", sheet)
  }

  expect progress.sheet_for("loaf", loaf()) == sheet
  expect progress.sheet_for("another", loaf()).is_blank()
}

test "marks that were saved for a cake of another size are ignored" {
  progress = Progress { marks: Map.of(["loaf"], id => (Text(id), "|".repeat(each(0, 50, 54)))) }
  expect progress.sheet_for("loaf", loaf()).is_blank()
}

test "a cake is listed as served once, and stays so" {
  var progress = Progress {}
  progress.keep("loaf", Sheet(loaf()))
  expect progress.served.is_empty()
  for _ in 0..2 { progress.keep("loaf", deduce(loaf(), 0)) }
  progress.keep("loaf", Sheet(loaf()))
  expect progress.served == ["loaf"]
}
