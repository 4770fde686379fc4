import ./cash

test "a box of the right value doesn't balance if its coins differ" {
  (expected, counted) = (cash.of(`{"50":2,"200":1}`), cash.of(`{"20":5,"200":1}`))
  expect expected.worth() == counted.worth()
  expect status(expected, counted, true) == :mismatched
  expect differences(expected, counted) == [
    Difference { denomination: 20, expected: 0, counted: 5 },
    Difference { denomination: 50, expected: 2, counted: 0 },
  ]
}

test "a verdict needs a count and all of the payments" {
  expected = cash.of(`{"50":2}`)
  expect status(expected, none, true) == :uncounted
  expect status(expected, expected, false) == :awaiting_uploads
  expect status(expected, expected, true) == :balanced
  expect status(Cash.none(), Cash.none(), true) == :balanced
}
