// The tubes that a station pays change from.
import json { Json }
import ./cash { Denomination }

pub type Capacity = Int where 1 <= it <= 1000

pub data TubeSize { denomination: Denomination, capacity: Capacity }
pub TubeSize is Json { is_saved = true }

// A station's tubes. Money that has no tube, such as notes, goes straight to the box.
pub type Layout = List<TubeSize>
  where 1 <= it.size <= 8 and has_no_repeats(it), "must be 1 to 8 tubes of different denominations"

fn has_no_repeats(sizes: [TubeSize]) -> Bool {
  Set.of(sizes.map(size => size.denomination)).size == sizes.size
}

pub type Tube {
  pub readonly denomination: Denomination,
  pub readonly capacity: Capacity,
  pub readonly coins: Int,
}
  claim 0 <= @coins <= @capacity

pub Tube is Json { is_saved = true }

// A station's tubes as they stand. The smallest denomination is first, and none is there twice.
pub type SortedTubes = List<Tube>
  where every j in 0..it.size {
    every i in 0..j { it[i].denomination < it[j].denomination }
  }

pub fn Tube.empty(size: TubeSize) -> Tube {
  Tube { denomination: size.denomination, capacity: size.capacity, coins: 0 }
}

pub fn Tube.room(self) -> Int { @capacity - @coins }

pub spec fn Tube.with_more(self, count: Size) -> Tube {
  Tube { ..self, coins: min(@coins + count, @capacity) }
}

pub spec fn Tube.with_at_most(self, count: Int) -> Tube {
  Tube { ..self, coins: min(@coins, max(count, 0)) }
}

// Keeps as many of the coins as fit, and returns how many overflow.
pub fn Tube.receive(edit self, count: Int) -> Int {
  require count >= 0
  claim @coins == min(old @coins + count, @capacity)
  claim @coins + result == old @coins + count

  kept = min(count, @room())
  @coins += kept
  count - kept
}

// Gives out as many of the coins as it has, and returns how many it lacks.
pub fn Tube.pay_out(edit self, count: Int) -> Int {
  require count >= 0
  claim @coins == max(old @coins - count, 0)
  claim @coins - result == old @coins - count

  given = min(count, @coins)
  @coins -= given
  count - given
}

// The tubes once `coins[i]` have been put in each `tubes[i]`, and any overflow has left.
pub spec fn with_coins(tubes: [Tube], coins: [Size]) -> [Tube] {
  range_list(0, tubes.size).map(i => tubes[i].with_more(coins.get(i) else 0))
}

pub fn topped_up(tubes: [Tube], coins: [Size]) -> List<Tube> {
  require coins.size == tubes.size
  claim result == with_coins(tubes, coins)
  claim result.size == tubes.size
  claim every i, tube in tubes {
    result[i].denomination == tube.denomination
      and result[i].capacity == tube.capacity
      and result[i].coins == min(tube.coins + coins[i], tube.capacity)
  }

  var after = copy tubes
  for i in 0..tubes.size { _ = after[i].receive(coins[i]) }
  after
}
