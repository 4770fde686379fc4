import ./tubes { holding }

expect make(holding([(10, 9), (20, 9), (50, 9)]), 80) == [1, 1, 1]
expect make(holding([(10, 0), (20, 3), (50, 1)]), 60) == [0, 3, 0]
expect make(holding([(10, 0), (20, 2), (50, 1)]), 60) is none
expect make(holding([(10, 0)]), 0) == [0]

type Few = Int where 0 <= it <= 4
type Small = Int where 1 <= it <= 12

test "the change has the most large coins of any that's exact" (
  a: (Small, Few),
  b: (Small, Few),
  c: (Small, Few),
) {
  for amount in 0..150 {
    var best: List<Int>? = none
    for k in 0..=c.1 {
      for j in 0..=b.1 {
        for i in 0..=a.1 {
          if i * a.0 + j * b.0 + k * c.0 == amount { best = [i, j, k] }
        }
      }
    }

    expect make(holding([a, b, c]), amount) == best
  }
}

test "an amount that can't be paid doesn't try every combination" {
  full =
    holding([(1, 1), (10, 1000), (20, 1000), (50, 1000), (100, 1000), (200, 1000), (500, 1000)])
  expect make(full, 9992) is none
}
