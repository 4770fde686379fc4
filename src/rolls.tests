import ./tubes { holding }

test "a count is rounded up to whole rolls, as far as its tube has room" {
  (count, room, expected) = each(
    (0, 78, 0),
    (1, 78, 25),
    (25, 78, 25),
    (26, 78, 50),
    (26, 50, 50),
    (26, 49, 49),
    (8, 18, 18),
    (0, 0, 0),
  )

  expect round_count(count, 25, room) == expected
}

test "each denomination has its own roll size, or is listed to the coin" {
  now = holding([(10, 0), (20, 0), (50, 0)])
  expect round_up(now, [3, 3, 3], cash.of(`{"50":10,"10":2}`)) == [4, 3, 10]
}
