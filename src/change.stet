// Makes exact change from the coins in the tubes.
//
// Taking the largest coins first isn't enough. With no 10s left, 60 is three 20s and not a 50.
import ./tubes { Tube }

// Whether taking `picked[i]` coins from each `tubes[i]` is possible, and comes to `amount`.
pub spec fn is_change(tubes: [Tube], picked: [Int], amount: Int) -> Bool {
  picked.size == tubes.size
    and every i in 0..tubes.size { 0 <= picked[i] <= tubes[i].coins }
    and worth(tubes, picked) == amount
}

spec fn worth(tubes: [Tube], picked: [Int]) -> Int {
  tube = tubes.first() else return 0
  count = picked.first() else return 0
  worth(tubes[1..], picked[1..]) + count * tube.denomination
}

// Returns how many coins to take from each tube. List the smallest denomination first.
pub fn make(tubes: [Tube], amount: Size) -> List<Int>? {
  claim if result is some(picked) { is_change(tubes, picked, amount) }
  claim every picked: List<Int> {
    if is_change(tubes, picked, amount) { result is not none }
  }

  if largest_first(tubes, amount) is some(picked) { return picked }

  prove every picked: List<Int> {
    if is_change(tubes, picked, amount) { can_pay(tubes, amount) }
  } by {
    change_can_be_paid(tubes, picked, amount)
  }

  if reach(tubes, amount) < amount { return none }

  var dead_ends = Set<(Size, Size)>()
  search(tubes, 0, amount, edit dead_ends)
}

// This is quick, and usually works.
fn largest_first(tubes: [Tube], amount: Size) -> List<Int>? {
  claim if result is some(picked) { is_change(tubes, picked, amount) }

  var picked = List.filled(tubes.size, 0), left = amount
  for i, tube in reverse tubes {
    invariant picked.size == tubes.size and is_change(tubes[i..], picked[i..], amount - left)

    picked[i] = min(tube.coins, left / tube.denomination)
    left -= picked[i] * tube.denomination
  }

  if left == 0 { picked } else { none }
}

spec fn can_pay(tubes: [Tube], amount: Int) -> Bool {
  tube = tubes.first() else return amount == 0
  any count in 0..=tube.coins { can_pay(tubes[1..], amount - count * tube.denomination) }
}

// Whether no fewer of each tube's coins would do, given those that are picked from the smaller
// ones.
spec fn has_fewest_small_coins(tubes: [Tube], picked: [Int], amount: Int) -> Bool {
  tube = tubes.first() else return true
  count = picked.first() else return true
  (every fewer in 0..count { not can_pay(tubes[1..], amount - fewer * tube.denomination) })
    and has_fewest_small_coins(tubes[1..], picked[1..], amount - count * tube.denomination)
}

spec fn cannot_be_paid(tubes: [Tube], dead_ends: Set<(Size, Size)>) -> Bool {
  every (first, amount) in dead_ends { first <= tubes.size and not can_pay(tubes[first..], amount) }
}

// Pays from `tubes[first..]`, with as few of the smallest coins as it can. Settling those first is
// what makes it fast, since they're usually what's short, and the rest then have a large common
// divisor. `dead_ends` remembers what has failed, so that no tubes can take exponential time.
// allow(deep-input): it goes one level down for each tube, and a station has at most 8.
fn search(
  tubes: [Tube],
  first: Size,
  amount: Size,
  edit dead_ends: Set<(Size, Size)>,
) -> List<Int>? {
  require first <= tubes.size
  proved require cannot_be_paid(tubes, dead_ends)
  claim terminates
  claim cannot_be_paid(tubes, dead_ends)
  claim if result is some(picked) { is_change(tubes[first..], picked, amount) }
  claim if result is some(picked) { has_fewest_small_coins(tubes[first..], picked, amount) }
  claim if result is none { not can_pay(tubes[first..], amount) }

  if first == tubes.size {
    return if amount == 0 { List<Int>() } else { none }
  }

  if dead_ends.has((first, amount)) { return none }

  tube = tubes[first]
  most = min(tube.coins, amount / tube.denomination)
  var count = 0
  while count <= most {
    // No count that would have worked is ever skipped.
    invariant every tried in 0..count {
      not can_pay(tubes[first + 1..], amount - tried * tube.denomination)
    }

    // This tube has to make up whatever the larger ones can't reach.
    left = amount - count * tube.denomination
    lacking = left - reach(tubes[first + 1..], left)
    if lacking > 0 {
      count += lacking.ceil_div(tube.denomination)
      continue
    }

    if search(tubes, first + 1, left, edit dead_ends) is some(rest) { return [count] + rest }
    count += 1
  }

  prove every more in most + 1..=tube.coins {
    not can_pay(tubes[first + 1..], amount - more * tube.denomination)
  } by {
    payable_is_not_negative(tubes[first + 1..], amount - more * tube.denomination)
  }

  dead_ends.add((first, amount))
  none
}

// A quick limit on how much of `amount` the tubes can pay. From the largest down, they pay no more
// than they hold, and only in multiples of their common divisor. So 500s are no help with 450, and
// leave 400 of 900 to the smaller coins.
fn reach(tubes: [Tube], amount: Size) -> Size {
  claim result <= amount
  claim every part in 0..=amount {
    if can_pay(tubes, part) { part <= result }
  }

  var most: Size = 0, step: Size = 0
  for at, tube in reverse tubes {
    // This is what the two lemmas carry from the larger tubes to each smaller one.
    invariant is_limit(tubes[at..], amount, most, step)

    proof unusable_tube_keeps_limit(tubes[at..], amount, most, step)
    if tube.coins == 0 or tube.denomination > amount { continue }

    proof tube_widens_limit(tubes[at..], amount, most, step, step.gcd(tube.denomination))
    step = step.gcd(tube.denomination)
    most = min(most + tube.coins * tube.denomination, amount)
    most -= most % step
  }

  most
}

// Whatever the tubes can pay of `amount` is at most `most`, and is a multiple of `step`.
spec fn is_limit(tubes: [Tube], amount: Int, most: Int, step: Int) -> Bool {
  every part in 0..=amount {
    if can_pay(tubes, part) {
      part <= most and if step == 0 { part == 0 } else { part % step == 0 }
    }
  }
}

// ## Proofs

pub proof fn fuller_tubes_will_do(tubes: [Tube], fuller: [Tube], picked: [Int], amount: Int) {
  require fuller.size == tubes.size
  require every i, tube in tubes {
    fuller[i].denomination == tube.denomination and fuller[i].coins >= tube.coins
  }

  claim if is_change(tubes, picked, amount) { is_change(fuller, picked, amount) }

  if tubes.first() is some(tube) and picked.first() is some(count) {
    fuller_tubes_will_do(tubes[1..], fuller[1..], picked[1..], amount - count * tube.denomination)
  }
}

proof fn change_can_be_paid(tubes: [Tube], picked: [Int], amount: Int) {
  claim if is_change(tubes, picked, amount) { can_pay(tubes, amount) }

  if tubes.first() is some(tube) and picked.first() is some(count) {
    change_can_be_paid(tubes[1..], picked[1..], amount - count * tube.denomination)
  }
}

proof fn payable_is_not_negative(tubes: [Tube], amount: Int) {
  claim if can_pay(tubes, amount) { amount >= 0 }

  if tubes.first() is some(first) {
    prove every count in 0..=first.coins {
      if can_pay(tubes[1..], amount - count * first.denomination) { amount >= 0 }
    } by {
      payable_is_not_negative(tubes[1..], amount - count * first.denomination)
    }
  }
}

proof fn unusable_tube_keeps_limit(tubes: [Tube], amount: Int, most: Int, step: Int) {
  require not tubes.is_empty() and is_limit(tubes[1..], amount, most, step)
  claim if tubes[0].coins == 0 or tubes[0].denomination > amount {
    is_limit(tubes, amount, most, step)
  }

  prove every rest: Int {
    if can_pay(tubes[1..], rest) { rest >= 0 }
  } by {
    payable_is_not_negative(tubes[1..], rest)
  }
}

proof fn tube_widens_limit(tubes: [Tube], amount: Int, most: Int, step: Int, divisor: Int) {
  require not tubes.is_empty() and is_limit(tubes[1..], amount, most, step)
  require step >= 0 and divisor > 0 and step % divisor == 0 and tubes[0].denomination % divisor == 0

  spec held = min(most + tubes[0].coins * tubes[0].denomination, amount)
  claim is_limit(tubes, amount, held - held % divisor, divisor)

  prove every rest: Int {
    if can_pay(tubes[1..], rest) { rest >= 0 }
  } by {
    payable_is_not_negative(tubes[1..], rest)
  }
}
