import ./helpers { between, cake_from }

fn sheet_with_every_number() -> Sheet { Sheet(cake_from("o0o1o2o\n3\no o o o\n\no o o o")) }

fn Sheet.across(self, edge: Int) -> List<Mark> { Party.all.map(party => @shown(party, edge)) }

test "a 0 is iced and a 3 is cut on every plan from the start" {
  sheet = sheet_with_every_number()
  expect sheet.across(between(sheet.cake, 0, 1)) == [:iced, :iced, :iced]
  expect sheet.across(between(sheet.cake, 0, 4)) == [:cut, :cut, :cut]
  expect sheet.across(between(sheet.cake, 1, 2)) == [:open, :open, :open]
}

test "a 1 is cut on the last plan only once both others are iced" {
  var sheet = sheet_with_every_number()
  one = between(sheet.cake, 1, 2)
  sheet.put(:three, one, :iced)
  expect sheet.across(one) == [:iced, :open, :open]
  sheet.put(:six, one, :iced)
  expect sheet.across(one) == [:iced, :cut, :iced]
  expect sheet.is_carried(:four, one) and not sheet.is_carried(:six, one)

  sheet.put(:three, one, :open)
  expect sheet.across(one) == [:open, :open, :iced]
}

test "icing a 2 cuts it on both other plans, which then can't be iced" {
  var sheet = sheet_with_every_number()
  two = between(sheet.cake, 2, 3)
  sheet.put(:four, two, :iced)
  expect not sheet.put(:six, two, :iced)
  expect sheet.across(two) == [:cut, :iced, :cut]
}

test "nothing is carried over an edge that has no number" {
  var sheet = sheet_with_every_number()
  plain = between(sheet.cake, 5, 6)
  sheet.put(:three, plain, :iced)
  sheet.put(:four, plain, :iced)
  expect sheet.across(plain) == [:iced, :iced, :open]
}

fn Sheet.pencil_across(self, edge: Int) -> List<Bool> {
  Party.all.map(party => @is_in_pencil(party, edge))
}

test "a carried mark is in pencil only if the firm marks alone wouldn't carry it" {
  var sheet = sheet_with_every_number()
  (one, two) = (between(sheet.cake, 1, 2), between(sheet.cake, 2, 3))
  sheet.put(:three, one, :cut)
  sheet.put(:four, two, :cut)
  sheet.start_trial()
  sheet.put(:six, two, :cut)
  expect sheet.across(two) == [:iced, :cut, :cut]
    and sheet.pencil_across(two) == [true, false, true]
  for edge in [one, between(sheet.cake, 0, 1), between(sheet.cake, 0, 4)] {
    expect sheet.pencil_across(edge) == [false, false, false]
  }

  sheet.keep_trial()
  expect sheet.across(two) == [:iced, :cut, :cut]
  expect sheet.pencil_across(two) == [false, false, false]
}

test "a trial can't change a firm mark, whether it was made or carried" {
  var sheet = sheet_with_every_number()
  one = between(sheet.cake, 1, 2)
  sheet.put(:three, one, :cut)
  sheet.start_trial()
  expect not sheet.put(each(Party.all), one, each(Mark.all))
  expect sheet.marks[one] == Marks { three: :cut }
}

test "a second Try doesn't make the first one's marks firm" {
  var sheet = sheet_with_every_number()
  sheet.start_trial()
  sheet.put(:three, between(sheet.cake, 5, 6), :cut)
  sheet.start_trial()
  sheet.take_back()
  expect sheet == sheet_with_every_number()
}
