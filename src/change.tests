import ./tubes { holding }

expect make(holding([(10, 9), (20, 9), (50, 9)]), 80) == [1, 1, 1]
expect make(holding([(10, 0), (20, 3), (50, 1)]), 60) == [0, 3, 0]
expect make(holding([(10, 0), (20, 2), (50, 1)]), 60) is none
expect make(holding([(10, 0)]), 0) == [0]

type Few = Int where 0 <= it <= 4
type Small = Int where 1 <= it <= 12

test "change is the largest coins if they work, and otherwise has the fewest of the smallest" (
  a: (Small, Few),
  b: (Small, Few),
  c: (Small, Few),
) {
  for amount in 0..150 {
    var exact = List<List<Int>>()
    for i in 0..=a.1 {
      for j in 0..=b.1 {
        for k in 0..=c.1 {
          if i * a.0 + j * b.0 + k * c.0 == amount { exact.push([i, j, k]) }
        }
      }
    }

    large = min(c.1, amount / c.0)
    middle = min(b.1, (amount - large * c.0) / b.0)
    expected = exact.first_where(way => way[1] == middle and way[2] == large) else exact.first()
    expect make(holding([a, b, c]), amount) == expected
  }
}

test "an amount that can't be paid doesn't try every combination" {
  full =
    holding([(1, 1), (10, 1000), (20, 1000), (50, 1000), (100, 1000), (200, 1000), (500, 1000)])
  expect make(full, 9992) is none

  // These have no common divisor, and only the last of them is odd.
  awkward = holding([(2, 40), (4, 40), (6, 40), (8, 40), (10, 40), (12, 40), (14, 40), (99_999, 1)])
  expect make(awkward, 1001) is none
}

// How many amounts the search has to give up on, which is what its time grows with.
fn dead_ends_met(tubes: [Tube], amount: Size) -> Size {
  var dead_ends = Set<(Size, Size)>()
  _ = search(tubes, 0, amount, edit dead_ends)
  dead_ends.size
}

// A replay asks for the same change from nearly empty tubes millions of times, so that has to be
// quick. Here the small coins are running out, and there are plenty of large ones.
test "no gap between a station's coins makes the search try every mix of the small ones" (
  is_fitted: [Bool; 8],
  small_counts: [u8; 4],
) {
  coins = each(
    [1, 2, 5, 10, 50, 100, 500, 1000],
    [1, 5, 10, 25, 100, 200, 1000, 2000],
    [1, 5, 10, 20, 200, 500, 2000, 5000],
  )
  fitted = [0, 1, 2, 3, 4, 5, 6, 7].filter(i => is_fitted[i])
  tubes =
    holding(fitted.map(i => (coins[i], if i < 4 { small_counts[i] / coins[i] } else { 1000 })))
  for amount in [90, 99, 450, 600, 640, 900, 1999, 8900] {
    expect dead_ends_met(tubes, amount) <= 2 * tubes.size
  }
}
