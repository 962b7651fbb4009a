import ./helpers { between, cake_from }

fn loaf() -> Sheet { Sheet(cake_from("o0o1o2o\n3\no o o o\n\no o o o")) }

fn Sheet.across(self, edge: Int) -> List<Mark> { Party.all.map(party => @shown(party, edge)) }

test "a 0 is iced and a 3 is cut on every plan from the start" {
  sheet = loaf()
  expect sheet.across(between(sheet.cake, 0, 1)) == [:iced, :iced, :iced]
  expect sheet.across(between(sheet.cake, 0, 4)) == [:cut, :cut, :cut]
  expect sheet.across(between(sheet.cake, 1, 2)) == [:open, :open, :open]
}

test "a 1 is cut on the last plan only once both others are iced" {
  var sheet = loaf()
  one = between(sheet.cake, 1, 2)
  sheet.put(:three, one, :iced)
  expect sheet.across(one) == [:iced, :open, :open]
  sheet.put(:six, one, :iced)
  expect sheet.across(one) == [:iced, :cut, :iced]
  expect sheet.is_carried(:four, one) and not sheet.is_carried(:six, one)

  sheet.put(:three, one, :open)
  expect sheet.across(one) == [:open, :open, :iced]
}

test "icing a 2 cuts it on both other plans, which then can't be iced" {
  var sheet = loaf()
  two = between(sheet.cake, 2, 3)
  sheet.put(:four, two, :iced)
  expect not sheet.put(:six, two, :iced)
  expect sheet.across(two) == [:cut, :iced, :cut]
}

test "nothing is carried over an edge that has no number" {
  var sheet = loaf()
  plain = between(sheet.cake, 5, 6)
  sheet.put(:three, plain, :iced)
  sheet.put(:four, plain, :iced)
  expect sheet.across(plain) == [:iced, :iced, :open]
}
