// What's inside one station, as derived from the money that has gone in and out of it.
import json { Json }
import ./cash { Cash, Denomination }
import ./tubes { Layout, SortedTubes, Tube }

pub type Books {
  tubes: Map<Denomination, Tube>,
  box: Cash = Cash.none(),

  // Coins that the station has handed out since its box went in, although the books didn't have
  // them. They usually come from a refill that hasn't been recorded yet.
  unexplained: Cash = Cash.none(),
}
  claim every denomination, tube in @tubes { tube.denomination == denomination }

pub Books is Json { is_saved = true }

// A new station is empty.
pub fn Books.new(layout: Layout) -> Books {
  claim every size in layout { result.capacity(size.denomination) == size.capacity }
  claim every d: Denomination {
    result.capacity(d) == 0 or any size in layout { size.denomination == d }
  }

  Books { tubes: Map.of(layout, size => (size.denomination, Tube.empty(size))) }
}

pub fn Books.levels(self) -> SortedTubes {
  claim is_permutation(result, @tubes.values())

  sorted = @tubes.values().sorted_by(tube => tube.denomination)

  // So the test that the result's type makes can never fail.
  prove every j in 0..sorted.size {
    every i in 0..j { sorted[i].denomination < sorted[j].denomination }
  }

  sorted
}

pub fn Books.expected_in_box(self) -> read Cash {
  claim every d: Denomination { result.count(d) == @in_box(d) }

  @box
}

pub fn Books.unexplained_coins(self) -> read Cash { @unexplained }

pub spec fn Books.in_tube(self, d: Denomination) -> Int {
  if @tubes.get(d) is some(tube) { tube.coins } else { 0 }
}

pub spec fn Books.in_box(self, d: Denomination) -> Int { @box.count(d) }

pub spec fn Books.capacity(self, d: Denomination) -> Int {
  if @tubes.get(d) is some(tube) { tube.capacity } else { 0 }
}

// How many coins of one denomination the records account for.
pub spec fn Books.balance(self, d: Denomination) -> Int { @in_tube(d) + @box_balance(d) }

// The part of that which leaves with the box.
pub spec fn Books.box_balance(self, d: Denomination) -> Int {
  @box.count(d) - @unexplained.count(d)
}

// In a sale the customer's money goes in first, so their own coins can be part of their change.
pub fn Books.record_payment(edit self, taken: Cash, returned: Cash) {
  claim every d: Denomination {
    @balance(d) == (old self).balance(d) + taken.count(d) - returned.count(d)
  }

  // A customer who gets back just what they put in leaves no trace.
  spec is_all_returned = every d: Denomination { returned.count(d) == taken.count(d) }
  claim if is_all_returned { identical(self, old self) }

  // Otherwise the box gets just what the tube had no room for. Of money that has no tube, it gets
  // just what the customer didn't get back. It never gives anything back.
  claim if not is_all_returned {
    every d: Denomination {
      room = (old self).capacity(d) - (old self).in_tube(d)
      not_boxed = if (old @tubes).has(d) { room } else { returned.count(d) }
      @box.count(d) == (old self).box.count(d) + max(taken.count(d) - not_boxed, 0)
    }
  }

  // What's in the box makes no difference to the tubes, which collectors can see.
  claim if not is_all_returned {
    every d: Denomination {
      filled = min((old self).in_tube(d) + taken.count(d), @capacity(d))
      @in_tube(d) == max(filled - returned.count(d), 0)
    }
  }

  // The balance can't be met by counting one note twice, as both in the box and unexplained.
  claim every d: Denomination {
    @tubes.has(d)
      or @box.count(d) == (old self).box.count(d)
      or @unexplained.count(d) == (old self).unexplained.count(d)
  }

  // A coin is only unexplained if its tube has run out.
  claim every d: Denomination {
    @unexplained.count(d) == (old self).unexplained.count(d)
      or (@unexplained.count(d) > (old self).unexplained.count(d) and @in_tube(d) == 0)
  }

  claim every d: Denomination { @capacity(d) == (old self).capacity(d) }

  if taken == returned { return }

  _ = @receive(taken.less_handed_back(returned, d => @tubes.has(d)))
  @pay_out(returned.less_handed_back(taken, d => @tubes.has(d)))
}

// Returns how many of the coins didn't fit in their tubes. Those are in the box.
pub fn Books.receive(edit self, cash: Cash) -> Int {
  claim every d: Denomination { @balance(d) == (old self).balance(d) + cash.count(d) }
  claim every d: Denomination {
    @in_tube(d) == min((old self).in_tube(d) + cash.count(d), @capacity(d))
  }

  claim every d: Denomination { @capacity(d) == (old self).capacity(d) }
  claim identical(@unexplained, old @unexplained)
  claim result >= 0
  claim result == cash.counts.entry_list()
    .sum(entry => max((old self).in_tube(entry.key) + entry.value - @capacity(entry.key), 0))
  claim (result == 0)
    == every d: Denomination { (old self).in_tube(d) + cash.count(d) <= @capacity(d) }

  var total_overflow = 0
  for denomination, count in cash.counts {
    overflow = if edit @tubes.get(denomination) is some(tube) { tube.receive(count) } else { count }
    @box.add(denomination, overflow)
    total_overflow += overflow
  }

  total_overflow
}

fn Books.pay_out(edit self, cash: Cash) {
  claim every d: Denomination { @balance(d) == (old self).balance(d) - cash.count(d) }
  claim every d: Denomination { @in_tube(d) == max((old self).in_tube(d) - cash.count(d), 0) }
  claim identical(@box, old @box)

  for denomination, count in cash.counts {
    lacking = if edit @tubes.get(denomination) is some(tube) { tube.pay_out(count) } else { count }
    @unexplained.add(denomination, lacking)
  }
}

// Puts an empty box in place of the one that a collector takes away.
pub fn Books.replace_box(edit self) {
  claim every d: Denomination { @box.count(d) == 0 and @unexplained.count(d) == 0 }
  claim identical(@tubes, old @tubes)

  @box = Cash.none()
  @unexplained = Cash.none()
}
