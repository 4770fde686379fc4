import ./cash
import ./tubes { TubeSize }

fn three_twenties() -> Books {
  var books = Books.new([TubeSize { denomination: 20, capacity: 4 }])
  expect books.receive(cash.of(`{"20":3}`)) == 0
  books
}

test "a full tube overflows into the box, where money with no tube goes too" {
  var books = three_twenties()
  books.record_payment(cash.of(`{"20":3,"500":1}`), Cash.none())
  expect books.levels()[0].coins == 4
  expect books.expected_in_box() == cash.of(`{"20":2,"500":1}`)
}

test "coins overflow before change is paid, and the box never pays change" {
  var books = three_twenties()
  books.record_payment(cash.of(`{"20":2}`), cash.of(`{"20":1}`))
  expect books.levels()[0].coins == 3 and books.expected_in_box() == cash.of(`{"20":1}`)
}

test "change that the tubes didn't have is unexplained, until the box is replaced" {
  var books = three_twenties()
  books.record_payment(cash.of(`{"500":1}`), cash.of(`{"20":5,"50":1}`))
  expect books.levels()[0].coins == 0
  expect books.unexplained_coins() == cash.of(`{"20":2,"50":1}`)

  books.replace_box()
  expect books.unexplained_coins() == Cash.none() and books.expected_in_box() == Cash.none()
}

test "a refill says how many coins didn't fit" {
  var books = three_twenties()
  expect books.receive(cash.of(`{"20":1}`)) == 0
  expect books.receive(cash.of(`{"20":2,"50":1}`)) == 3
}
