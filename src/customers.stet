// Turns a past payment into a customer for the replay: what they put in, and what they're owed.
import ./cash { Cash, Denomination }
import ./tubes { Tube }

// `coins` has a count for each tube. Other money goes to the box, so it plays no part.
// `got_all_back` says that in real life they got back exactly what they put in.
pub data Customer {
  coins: List<Size>,
  change_due: Size,
  time_of_day: Duration = 0s,
  got_all_back: Bool = false,
}

// The change goes by the price and not by the coins that were returned, so a customer who was
// short-changed in real life is owed all of it here.
pub fn Customer.new(
  tubes: [Tube],
  time_of_day: Duration,
  taken: Cash,
  returned: Cash,
  price: Size,
) -> Customer {
  require price <= taken.worth()
  claim result.time_of_day == time_of_day and result.got_all_back == (taken == returned)
  claim result.coins.size == tubes.size
  claim every i, tube in tubes { result.coins[i] == taken.count(tube.denomination) }

  // They're owed what they put in beyond the price, less any notes that came straight back.
  spec owed = taken.value() - price - worth_handed_back(tubes, taken, returned)
  claim result.change_due == if owed >= 0 { owed } else { taken.value() - price }

  // Nobody is owed more than they overpaid, or less because the station short-changed them.
  claim result.change_due <= taken.value() - price
  claim if every d, _ in returned.counts { has_tube(tubes, d) } {
    result.change_due == taken.value() - price
  }

  // Notes that came straight back were spare if the rest covers the price. If it doesn't, the sale
  // needs them, so it's tried again with everything.
  rest = taken.less_handed_back(returned, d => tubes.any(tube => tube.denomination == d)).worth()
  paid = if rest >= price { rest } else { taken.worth() }
  Customer {
    coins: tubes.map(tube => taken.count(tube.denomination)),
    change_due: paid - price,
    time_of_day,
    got_all_back: taken == returned,
  }
}

spec fn has_tube(tubes: [Tube], d: Denomination) -> Bool {
  any tube in tubes { tube.denomination == d }
}

// The value of the money that has no tube, and was both taken and returned.
spec fn worth_handed_back(tubes: [Tube], taken: Cash, returned: Cash) -> Int {
  taken.counts.entry_list().sum(entry => {
    if has_tube(tubes, entry.key) {
      0
    } else {
      entry.key * min(entry.value, returned.count(entry.key))
    }
  })
}
