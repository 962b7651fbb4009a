// What's kept in the browser between visits.
import json { Json }
import ../bakery/menu { Dish }
import ../bakery/orders { Order, read_order, seed_count }
import ../rules/cake { Cake }
import ../rules/judge { judge }
import ../rules/marks { Mark, Marks }
import ../rules/party { Party }
import ../rules/sheet { Sheet }
import ./attempt { Attempt }

// Cakes are named by their dishes' ids. One that has been served stays so, even if it's cleared.
pub data Progress {
  // Only an older version of the page writes this. See state/bookmark.
  last_opened: Text = "",
  marks: Map<Text, Text> = Map(),
  served: List<Text> = [],
  // The cakes whose marks have changed, with the latest last. An older save has none.
  changed: List<Text> = [],
  // The firm marks of each cake that has a trial. `marks` has its pencil ones too.
  trials: Map<Text, Text> = Map(),
  // Whether each cake has had help. An older save doesn't say.
  helped: Map<Text, Bool> = Map(),
  served_unaided: List<Text> = [],
  // The switch "Count my slips", which is for all cakes.
  counts_slips: Bool = false,
  // The name of each cake's round, which lasts from its first mark until it's blank again. An older
  // save has none.
  rounds: Map<Text, Text> = Map(),
}

Progress is Json

pub fn Progress.keep(edit self, id: Str, attempt: Attempt) {
  claim @marks.has(id) == not attempt.sheet.is_blank()
  claim @trials.has(id) == attempt.sheet.has_trial()
  claim @is_helped(id) == attempt.is_helped
  claim @counts_slips == old @counts_slips and identical(@rounds, old @rounds)
  claim @changed
    == if @marks.get(id) == (old @marks).get(id) {
      old @changed
    } else {
      (old @changed).filter(other => other != id) + [Text(id)]
    }

  // Marking one cake never costs another its marks or its trial, or any cake its having been
  // served.
  claim every other: Text { other == id or @marks.get(other) == (old @marks).get(other) }
  claim every other: Text {
    other == id or @trials.get(other) == (old @trials).get(other)
  }

  claim every other in old @served { @served.has(other) }

  // Nor does it change whether another has had help.
  claim every other: Text {
    other == id or @is_helped(other) == (old self).is_helped(other)
  }

  // "Served unaided" is given just for a solve that had no help, and is never taken away.
  spec is_earned = judge(attempt.sheet) is not none and not attempt.is_helped
  claim every other: Text {
    @served_unaided.has(other) == ((old @served_unaided).has(other) or (other == id and is_earned))
  }

  claim if is_earned { @served.has(id) }

  sheet = attempt.sheet
  marks: Text? = if sheet.is_blank() { none } else { write_marks(sheet.marks) }
  if marks != @marks.get(id) {
    @changed.retain(other => other != id)
    @changed.push(id)
  }

  set_or_remove(edit @marks, id, marks)
  set_or_remove(edit @trials, id, sheet.before_trial.map(firm => write_marks(firm)))
  if judge(sheet) is not none and not @served.has(id) { @served.push(id) }
  if attempt.is_solved_unaided() and not @served_unaided.has(id) { @served_unaided.push(id) }
  @helped[id] = attempt.is_helped
}

// Nobody knows what help a cake had if an older save started or served it, so it counts as helped.
fn Progress.is_helped(self, id: Str) -> Bool {
  @helped.get(id) else (@marks.has(id) or @served.has(id))
}

pub fn Progress.begin_round_if_blank(edit self, id: Str, name: Str) {
  claim identical(self, Progress { ..old self, rounds: @rounds })
  claim every other: Text {
    @rounds.get(other)
      == if other == id and not @marks.has(id) { some(name) } else { (old @rounds).get(other) }
  }

  if not @marks.has(id) { @rounds[id] = name }
}

pub fn Progress.round_of(self, id: Str) -> Text { @rounds.get(id) else "" }

// Whether a count was on show in this round of a cake, given the rounds in which one was noted.
pub fn Progress.was_counted(self, id: Str, noted: [Text]) -> Bool {
  // A count that was seen isn't overlooked, even if an older version has dropped the rounds.
  claim if @marks.has(id) and noted.has(@round_of(id)) { result }
  claim if @marks.has(id) and not @rounds.has(id) { result == not noted.is_empty() }

  // A note from before Clear doesn't bring the help back, however late it's written.
  claim if not @marks.has(id) { not result }
  claim if @rounds.get(id) is some(round) and not noted.has(round) { not result }

  @marks.has(id)
    and if @rounds.get(id) is some(round) { noted.has(round) } else { not noted.is_empty() }
}

fn set_or_remove(edit texts: Map<Text, Text>, id: Str, take value: Text?) {
  if value is some(text) { texts[id] = text } else { _ = texts.swap_remove(id) }
}

// The fresh cakes that have marks or have been served, in the order that Cakes lists them.
pub fn Progress.fresh_cakes(self) -> List<Order> {
  claim every order: Order {
    result.has(order)
      == (can_be_ordered(order) and (@marks.has(order.id()) or @served.has(order.id())))
  }

  claim result.all_distinct(order => order)
  claim every later in 0..result.size {
    every earlier in 0..later { @may_come_before(result[earlier].id(), result[later].id()) }
  }

  // An entry's address leads to its own cake.
  claim every order in result { read_order(order.id()) == order }

  var orders = List<Order>()
  ids = @marks.keys() + @served
  for at, id in ids {
    invariant every order: Order {
      orders.has(order) == (can_be_ordered(order) and ids[..at].has(order.id()))
    }

    if order_saved_as(id) is some(order) and not orders.has(order) { orders.push(order) }
  }

  // The level and the seed hold an older save's cakes steady, which the Map's order wouldn't.
  orders.sort_by(
    order => (@served.has(order.id()), -@recency(order.id()), Int(order.level), order.seed)
  )
  orders
}

spec fn can_be_ordered(order: Order) -> Bool { order.level != :lesson and order.seed < seed_count }

spec fn Progress.may_come_before(self, first: Str, second: Str) -> Bool {
  if @served.has(first) != @served.has(second) { return @served.has(second) }

  // Whenever the second's marks changed, the first's changed then or later.
  every at, id in @changed {
    id != second or any since in at..@changed.size { @changed[since] == first }
  }
}

// "gentle-007" is an address too, but its marks are kept under "gentle-7".
fn order_saved_as(id: Str) -> Order? {
  claim every order: Order {
    (result == order) == (can_be_ordered(order) and order.id() == id)
  }

  order = try read_order(id)
  if order.id() == id { order } else { none }
}

fn Progress.recency(self, id: Str) -> Int { @changed.find_last_where(other => other == id) else -1 }

pub fn Progress.attempt_at(self, dish: Dish, take cake: Cake) -> Attempt {
  spec is_old_work = not @helped.has(dish.id) and (@marks.has(dish.id) or @served.has(dish.id))
  claim result.is_helped == (dish.level == :lesson or is_old_work or @helped.get(dish.id) == true)

  Attempt(@sheet_for(dish.id, cake), dish.level, @is_helped(dish.id))
}

fn Progress.sheet_for(self, id: Str, take cake: Cake) -> Sheet {
  var sheet = Sheet(cake)
  if @trials.get(id) is some(firm) and read_marks(edit sheet, firm) { sheet.start_trial() }
  if @marks.get(id) is some(text) { _ = read_marks(edit sheet, text) }
  sheet
}

// Saved text may have been damaged, so each mark is made as if the player were making it. Returns
// false if the text is for a cake of another size.
fn read_marks(edit sheet: Sheet, text: Str) -> Bool {
  if text.size != 3 * sheet.marks.size { return false }
  for at, letter in text.bytes {
    mark = Mark.all.first_where(mark => letter_for(mark) == letter) else continue
    sheet.put(Party.all[at % 3], at / 3, mark)
  }

  true
}

table letter_for(mark: Mark) -> Ascii {
  :open => '.'
  :cut  => '|'
  :iced => '='
}

// Three letters for each edge, one for each plan.
fn write_marks(edges: [Marks]) -> Text {
  var text = ""
  for marks in edges {
    for party in Party.all { text.push(letter_for(marks.get(party))) }
  }

  text
}
