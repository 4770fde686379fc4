import ./cash
import ./tubes { TubeSize }

fn three_twenties() -> Books {
  var books = Books.new([TubeSize { denomination: 20, capacity: 4 }])
  expect books.receive(cash.of(`{"20":3}`)) == 0
  books
}

test "a full tube overflows into the box, where money with no tube goes too" {
  var books = three_twenties()
  books.record_payment(cash.of(`{"20":3,"500":1}`), Cash.none())
  expect books.levels()[0].coins == 4
  expect books.expected_in_box() == cash.of(`{"20":2,"500":1}`)
}

test "coins overflow before change is paid, and the box never pays change" {
  var books = three_twenties()
  books.record_payment(cash.of(`{"20":2}`), cash.of(`{"20":1}`))
  expect books.levels()[0].coins == 3 and books.expected_in_box() == cash.of(`{"20":1}`)
}

test "change that the tubes didn't have is unexplained, until the box is replaced" {
  var books = three_twenties()
  books.record_payment(cash.of(`{"500":1}`), cash.of(`{"20":5,"50":1}`))
  expect books.levels()[0].coins == 0
  expect books.unexplained_coins() == cash.of(`{"20":2,"50":1}`)

  books.replace_box()
  expect books.unexplained_coins() == Cash.none() and books.expected_in_box() == Cash.none()
}

test "a refill says how many coins didn't fit" {
  var books = three_twenties()
  expect books.receive(cash.of(`{"20":1}`)) == 0
  expect books.receive(cash.of(`{"20":2,"50":1}`)) == 3
}

test "the books read back as they were saved" (paid: List<(Coins, Coins)>) {
  var books = three_twenties()
  for (taken, returned) in paid { books.record_payment(as_cash(taken), as_cash(returned)) }
  expect json.decode<Books>(json.encode(books)) == books
}

// Counts of 20s and 500s.
type Coins = [u8; 2]

fn as_cash(coins: Coins) -> Cash {
  cash.of(json.object().put("20", Int(coins[0])).put("500", Int(coins[1])).finish())
}
