import ./beaches { at, straight_coast }

test "the way to the sea goes round a log by its nearer end" {
  coast = straight_coast((column, row) => row == 90 and 10 <= column <= 30)
  expect coast.steps[at(50, 89)] == 11
  expect coast.steps[at(12, 89)] == 14
  expect coast.seaward(at(12, 89)) == at(11, 89)
  expect coast.seaward(at(28, 89)) == at(29, 89)
  expect not coast.is_open(at(12, 90))
}

test "a pocket that driftwood seals off isn't open" {
  coast = straight_coast((column, row) => max((column - 20).abs(), (row - 20).abs()) == 3)
  expect not coast.is_open(at(20, 20))
  expect coast.is_open(at(20, 16))
}
