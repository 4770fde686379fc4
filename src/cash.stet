// Coins and notes.
import json { Json }

// The value of a coin or a note in the currency's smallest unit, such as cents.
pub type Denomination = Int where 1 <= it <= 100_000

// A heap of coins and notes. In JSON it's a count for each denomination, as in {"20": 3, "500": 1}.
pub type Cash { pub readonly counts: Map<Denomination, Int> = Map() }
  claim every _, count in @counts { count > 0 }

pub fn Cash.none() -> Cash { Cash {} }

pub fn Cash.count(self, denomination: Denomination) -> Int {
  claim result >= 0

  @counts.get(denomination) else 0
}

pub fn Cash.add(edit self, denomination: Denomination, count: Int) {
  require count >= 0
  claim every d: Denomination {
    @count(d) == (old self).count(d) + if d == denomination { count } else { 0 }
  }

  claim @value() == (old self).value() + denomination * count

  if count > 0 { @counts[denomination] = @count(denomination) + count }
}

// Money that has no tube is handed straight back if it's both taken and returned, up to the smaller
// count. Given one side of a payment and the `other`, this returns the rest of that side.
pub fn Cash.less_handed_back(self, other: Cash, has_tube: fn(Denomination) -> Bool) -> Cash {
  claim every d: Denomination {
    result.count(d) == if has_tube(d) { @count(d) } else { max(@count(d) - other.count(d), 0) }
  }

  claim result.value()
    == @value() - @counts.entry_list().sum(entry => {
      if has_tube(entry.key) { 0 } else { entry.key * min(entry.value, other.count(entry.key)) }
    })

  var rest = Cash.none()
  for denomination, count in @counts {
    handed_back = if has_tube(denomination) { 0 } else { min(count, other.count(denomination)) }
    rest.add(denomination, count - handed_back)
  }

  rest
}

// The total value, in the currency's smallest unit.
pub fn Cash.worth(self) -> Int {
  claim result == @value()

  @counts.entry_list().sum(entry => entry.key * entry.value)
}

// The same for claims, where it can't overflow.
pub spec fn Cash.value(self) -> Int { @counts.entry_list().sum(entry => entry.key * entry.value) }

pub Cash is StandIn {
  As = Map<Text, Int>
  rejection = "must map denominations from 1 to 100000 to counts that aren't negative"

  fn stand_in(self) -> Map<Text, Int> {
    claim @is_saved_as(result) by {
      prove every name, count in result {
        any d, held in @counts { name == signed_decimal(d) and count == held }
      }
    }

    Map.of(@counts.keys().sorted(), denomination => ("{denomination}", @count(denomination)))
  }

  fn from_stand_in(take value: Map<Text, Int>) -> Cash? {
    // What was saved reads back as it was.
    claim every saved: Cash {
      if saved.is_saved_as(value) { result == saved }
    }

    prove every d: Denomination { parsed_int(signed_decimal(d)) == d } by { int_reads_back(d, 0) }
    var cash = Cash {}
    for name, count in value {
      invariant every saved: Cash {
        if saved.is_saved_as(value) {
          every d: Denomination {
            cash.count(d)
              == if any left, _ in _rest { left == signed_decimal(d) } { 0 } else { saved.count(d) }
          }
        }
      }

      denomination = try Denomination.of(try name.to_int())

      // One spelling for each, so that "20" and "020" can't both be sent.
      if name != "{denomination}" or count < 0 { return none }
      cash.add(denomination, count)
    }

    cash
  }
}

pub Cash is Json

// Each denomination that's there has its count under its one name, and there's nothing else.
spec fn Cash.is_saved_as(self, saved: Map<Text, Int>) -> Bool {
  (every d, held in @counts {
    any name, count in saved { name == signed_decimal(d) and count == held }
  })
    and every name, count in saved {
      any d, held in @counts { name == signed_decimal(d) and count == held }
    }
}

// The database finds cancellations by comparing saved cash. Like `==`, it ignores the names' order.
pub proof fn is_saved_in_one_way(a: Cash, b: Cash, x: Map<Text, Int>, y: Map<Text, Int>) {
  require a.is_saved_as(x) and b.is_saved_as(y)
  claim (x == y) == (a == b)

  // No two denominations have the same name.
  prove every d: Denomination { parsed_int(signed_decimal(d)) == d }

  if x == y {
    prove every d, held in a.counts {
      any name, count in y { name == signed_decimal(d) and count == held }
    }

    // So b has each of a's counts.
    prove every d, held in a.counts { b.counts.get(d) == held }

    // And the same the other way round.
    prove every d, held in b.counts {
      any name, count in x { name == signed_decimal(d) and count == held }
    }
  }
}

// Cash that a client sends. The limits keep the sums of it far from overflowing.
pub type SentCash = Cash
  where it.counts.size <= 32 and it.counts.all((_, count) => count <= 1_000_000),
    "must have at most 32 denominations, and at most 1000000 of each"
