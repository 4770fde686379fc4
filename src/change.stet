// Makes exact change from the coins in the tubes.
//
// Taking the largest coins first isn't enough. With no 10s left, 60 is three 20s and not a 50.
import ./tubes { Tube }

// Whether taking `picked[i]` coins from each `tubes[i]` is possible, and comes to `amount`.
pub spec fn is_change(tubes: [Tube], picked: [Int], amount: Int) -> Bool {
  picked.size == tubes.size
    and every i in 0..tubes.size { 0 <= picked[i] <= tubes[i].coins }
    and worth(tubes, picked) == amount
}

spec fn worth(tubes: [Tube], picked: [Int]) -> Int {
  tube = tubes.first() else return 0
  count = picked.first() else return 0
  worth(tubes[1..], picked[1..]) + count * tube.denomination
}

// Returns how many coins to take from each tube. List the smallest denomination first.
pub fn make(tubes: [Tube], amount: Size) -> List<Int>? {
  claim if result is some(picked) { is_change(tubes, picked, amount) }
  claim every picked: List<Int> {
    if is_change(tubes, picked, amount) { result is not none }
  }

  if largest_first(tubes, amount) is some(picked) { return picked }

  prove every picked: List<Int> {
    if is_change(tubes, picked, amount) { can_pay(tubes, amount) }
  } by {
    change_can_be_paid(tubes, picked, amount)
  }

  var dead_ends = Set<(Size, Size)>()
  search(tubes, 0, amount, edit dead_ends)
}

// This is quick, and usually works.
fn largest_first(tubes: [Tube], amount: Size) -> List<Int>? {
  claim if result is some(picked) { is_change(tubes, picked, amount) }

  var picked = List.filled(tubes.size, 0), left = amount
  for i, tube in reverse tubes {
    invariant picked.size == tubes.size and is_change(tubes[i..], picked[i..], amount - left)

    picked[i] = min(tube.coins, left / tube.denomination)
    left -= picked[i] * tube.denomination
  }

  if left == 0 { picked } else { none }
}

spec fn can_pay(tubes: [Tube], amount: Int) -> Bool {
  tube = tubes.first() else return amount == 0
  any count in 0..=tube.coins { can_pay(tubes[1..], amount - count * tube.denomination) }
}

spec fn cannot_be_paid(tubes: [Tube], dead_ends: Set<(Size, Size)>) -> Bool {
  every (first, amount) in dead_ends { first <= tubes.size and not can_pay(tubes[first..], amount) }
}

// Pays from `tubes[first..]`, with as few of the smallest coins as it can. Settling those first is
// what makes it fast, since they're usually what's short, and the rest then have a large common
// divisor. `dead_ends` remembers what has failed, so that no tubes can take exponential time.
// allow(deep-input): it goes one level down for each tube, and a station has at most 8.
fn search(
  tubes: [Tube],
  first: Size,
  amount: Size,
  edit dead_ends: Set<(Size, Size)>,
) -> List<Int>? {
  require first <= tubes.size
  proved require cannot_be_paid(tubes, dead_ends)
  claim terminates
  claim cannot_be_paid(tubes, dead_ends)
  claim if result is some(picked) { is_change(tubes[first..], picked, amount) }
  claim if result is none { not can_pay(tubes[first..], amount) }

  if first == tubes.size {
    return if amount == 0 { List<Int>() } else { none }
  }

  if is_out_of_reach(tubes[first..], amount) or dead_ends.has((first, amount)) { return none }

  tube = tubes[first]
  most = min(tube.coins, amount / tube.denomination)
  for count in 0..most + 1 {
    invariant every tried in 0..count {
      not can_pay(tubes[first + 1..], amount - tried * tube.denomination)
    }

    if search(tubes, first + 1, amount - count * tube.denomination, edit dead_ends) is some(rest) {
      return [count] + rest
    }
  }

  prove every count in most + 1..=tube.coins {
    not can_pay(tubes[first + 1..], amount - count * tube.denomination)
  } by {
    payable_is_in_range(tubes[first + 1..], amount - count * tube.denomination)
  }

  dead_ends.add((first, amount))
  none
}

// Spots the usual reasons for failing: too little money, or an amount such as 130 from 20s and
// 100s.
fn is_out_of_reach(tubes: [Tube], amount: Size) -> Bool {
  claim if result { not can_pay(tubes, amount) }

  proof payable_is_in_range(tubes, amount)
  if amount > tubes.sum(tube => tube.coins * tube.denomination) { return true }

  step = common_divisor(tubes)
  if step == 0 { return false }

  proof payable_is_multiple(tubes, amount, step)
  amount % step != 0
}

// ## Proofs

pub proof fn fuller_tubes_will_do(tubes: [Tube], fuller: [Tube], picked: [Int], amount: Int) {
  require fuller.size == tubes.size
  require every i, tube in tubes {
    fuller[i].denomination == tube.denomination and fuller[i].coins >= tube.coins
  }

  claim if is_change(tubes, picked, amount) { is_change(fuller, picked, amount) }

  if tubes.first() is some(tube) and picked.first() is some(count) {
    fuller_tubes_will_do(tubes[1..], fuller[1..], picked[1..], amount - count * tube.denomination)
  }
}

proof fn change_can_be_paid(tubes: [Tube], picked: [Int], amount: Int) {
  claim if is_change(tubes, picked, amount) { can_pay(tubes, amount) }

  if tubes.first() is some(tube) and picked.first() is some(count) {
    change_can_be_paid(tubes[1..], picked[1..], amount - count * tube.denomination)
  }
}

proof fn payable_is_in_range(tubes: [Tube], amount: Int) {
  claim if can_pay(tubes, amount) {
    0 <= amount <= tubes.sum(tube => tube.coins * tube.denomination)
  }

  if tubes.first() is some(first) {
    rest = tubes[1..]
    prove every count in 0..=first.coins {
      if can_pay(rest, amount - count * first.denomination) {
        0 <= amount <= tubes.sum(tube => tube.coins * tube.denomination)
      }
    } by {
      payable_is_in_range(rest, amount - count * first.denomination)
    }
  }
}

spec fn divides_all(step: Int, tubes: [Tube]) -> Bool {
  step > 0 and every tube in tubes { tube.coins == 0 or tube.denomination % step == 0 }
}

// The greatest number that divides every coin in the tubes, or 0 if they're empty.
fn common_divisor(tubes: [Tube]) -> Size {
  claim if result > 0 { divides_all(result, tubes) }

  var step: Size = 0
  for at, tube in tubes {
    invariant every earlier in tubes[..at] {
      earlier.coins == 0 or (step > 0 and earlier.denomination % step == 0)
    }

    if tube.coins > 0 { step = step.gcd(tube.denomination) }
  }

  step
}

proof fn payable_is_multiple(tubes: [Tube], amount: Int, step: Int) {
  require divides_all(step, tubes)
  claim if can_pay(tubes, amount) { amount % step == 0 }

  if tubes.first() is some(first) {
    rest = tubes[1..]
    prove every count in 0..=first.coins {
      if can_pay(rest, amount - count * first.denomination) { amount % step == 0 }
    } by {
      payable_is_multiple(rest, amount - count * first.denomination, step)
    }
  }
}
