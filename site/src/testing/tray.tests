// The Tea Tray, and four of its edges: where to tap each, and the line that a cut there draws.
import ../bakery/menu { Dish, house_dish }
import ../rules/party { Party }
import ../rules/sheet { Sheet }
import ./player { middle_of }

pub const tea_tray: Dish = house_dish("tray") else panic("the Tea Tray should be a house cake")

// A 1, which the answer cuts for six.
pub const a = (1.0, 0.5)
pub const line_a = "M100 0v100"

// It has no number, and no plan cuts it.
pub const b = (2.0, 0.5)
pub const line_b = "M200 0v100"

// A 2, which the answer cuts for four and six.
pub const c = (1.5, 1.0)
pub const line_c = "M100 100h100"

// It has no number, and the answer cuts it for four.
pub const d = (1.0, 1.5)
pub const line_d = "M100 100v100"

// The Tea Tray with these cuts. Any that are in pencil come after Try.
pub fn tray_with(cuts: [(Party, (F64, F64))], in_pencil: [(Party, (F64, F64))] = []) -> Sheet {
  var sheet = Sheet(tea_tray.cake())
  for (party, at) in cuts { cut_at(edit sheet, party, at) }
  if not in_pencil.is_empty() { sheet.start_trial() }
  for (party, at) in in_pencil { cut_at(edit sheet, party, at) }
  sheet
}

// The answer has none of these: A for three, and B for all.
pub fn tray_with_four_slips() -> Sheet {
  tray_with([(:three, a), (:three, b), (:four, b), (:six, b)])
}

fn cut_at(edit sheet: Sheet, party: Party, at: (F64, F64)) {
  edge = sheet.cake.all_edges().first_where(edge => middle_of(sheet.cake, edge) == at)
    else panic("it should be the middle of an edge")
  sheet.put(party, edge, :cut)
}
