// Replays past customers against a station's tubes, to see who would go without change.
import ./cash { Cash, Denomination }
import ./change
import ./tubes { Tube }

// `coins` has a count for each tube. Other money goes to the box, so it plays no part.
pub data Customer { coins: List<Size>, change_due: Size }

// One day's customers, in order.
pub type Day = List<Customer>

// The change goes by the price and not by the coins that were returned, so a customer who was
// short-changed in real life is owed all of it here.
pub fn Customer.new(tubes: [Tube], taken: Cash, returned: Cash, price: Size) -> Customer {
  require price <= taken.worth()
  claim result.coins.size == tubes.size
  claim every i, tube in tubes { result.coins[i] == taken.count(tube.denomination) }

  // They're owed what they put in beyond the price, less any notes that came straight back.
  spec owed = taken.value() - price - worth_handed_back(tubes, taken, returned)
  claim result.change_due == if owed >= 0 { owed } else { taken.value() - price }

  // Nobody is owed more than they overpaid, or less because the station short-changed them.
  claim result.change_due <= taken.value() - price
  claim if every d, _ in returned.counts { has_tube(tubes, d) } {
    result.change_due == taken.value() - price
  }

  // If the rest doesn't cover the price, the sale was refused, so it's tried again with everything.
  rest = taken.less_handed_back(returned, d => tubes.any(tube => tube.denomination == d)).worth()
  paid = if rest >= price { rest } else { taken.worth() }
  Customer { coins: tubes.map(tube => taken.count(tube.denomination)), change_due: paid - price }
}

spec fn has_tube(tubes: [Tube], d: Denomination) -> Bool {
  any tube in tubes { tube.denomination == d }
}

// The value of the money that has no tube, and was both taken and returned.
spec fn worth_handed_back(tubes: [Tube], taken: Cash, returned: Cash) -> Int {
  taken.counts.entry_list().sum(entry => {
    if has_tube(tubes, entry.key) {
      0
    } else {
      entry.key * min(entry.value, returned.count(entry.key))
    }
  })
}

// The tubes once `coins[i]` have been put in each `tubes[i]`, and any overflow has left.
pub fn topped_up(tubes: [Tube], coins: [Size]) -> List<Tube> {
  require coins.size == tubes.size
  claim result.size == tubes.size
  claim every i, tube in tubes {
    result[i].denomination == tube.denomination
      and result[i].capacity == tube.capacity
      and result[i].coins == min(tube.coins + coins[i], tube.capacity)
  }

  var after = copy tubes
  for i in 0..tubes.size { _ = after[i].receive(coins[i]) }
  after
}

// Returns whether the customer got exact change. One who can't gets their own money back.
fn serve(edit tubes: List<Tube>, customer: Customer) -> Bool {
  require customer.coins.size == tubes.size
  spec available = topped_up(old tubes, customer.coins)
  claim every picked: List<Int> {
    if change.is_change(available, picked, customer.change_due) { result }
  }

  claim if result {
    any picked: List<Int> {
      change.is_change(available, picked, customer.change_due)
        and tubes.size == available.size
        and every i, tube in tubes { tube.coins == available[i].coins - picked[i] }
    }
  }

  claim if not result { tubes == old tubes }
  claim tubes.size == (old tubes).size
  claim every i, tube in tubes {
    tube.denomination == (old tubes)[i].denomination and tube.capacity == (old tubes)[i].capacity
  }

  var after = topped_up(tubes, customer.coins)
  picked = change.make(after, customer.change_due) else return false
  for i in 0..after.size { _ = after[i].pay_out(picked[i]) }
  tubes = after
  true
}

// Starts once from each past day, and plays `length` days from there, going round to the first
// after the last. Returns how many customers went without change in all of those runs.
pub fn turned_away(tubes: [Tube], history: [Day], length: Size) -> Size {
  var count: Size = 0
  for start in 0..history.size {
    var running = copy tubes
    for day in start..start + length {
      for customer in history[day % history.size] {
        if not serve(edit running, customer) { count += 1 }
      }
    }
  }

  count
}
