import ./tubes { holding }

// A customer at a station with tubes for 20s and 50s. The replay's tests use this too.
pub fn paying(taken: Str, price: Size, returned: Str = `{}`) -> Customer {
  Customer(holding([(20, 0), (50, 0)]), 0s, cash.of(taken), cash.of(returned), price)
}

test "notes that were handed back aren't paid with, unless the rest is short of the price" {
  (taken, returned) = (`{"50":1,"500":2,"2000":1}`, `{"50":1,"500":1,"1000":1,"2000":3}`)
  expect paying(taken, 300, returned) == Customer { coins: [0, 1], change_due: 250 }
  expect paying(taken, 550, returned) == Customer { coins: [0, 1], change_due: 0 }
  expect paying(taken, 551, returned) == Customer { coins: [0, 1], change_due: 3050 - 551 }
}
