// Reads cash as a client would write it. Other modules' tests use this too.
pub fn of(text: Str) -> Cash { json.decode<Cash>(text) }

test "cash is written smallest first, without the denominations that it lacks" {
  cash = of(`{"500":1,"10":0,"20":3}`)
  expect json.encode(cash) == `{"20":3,"500":1}`
  expect cash.count(20) == 3 and cash.count(10) == 0 and cash.worth() == 560
}

test "cash of the same value differs if its coins do" {
  expect of(`{"20":5}`) != of(`{"50":2}`)
  expect of(`{"20":5,"50":2}`) == of(`{"50":2,"10":0,"20":5}`)
}

test "cash reads back as it was written" (cash: Cash) { expect of(json.encode(cash)) == cash }

test "a client can't send cash that makes no sense" {
  text = each(
    `{"0":1}`,
    `{"100001":1}`,
    `{"020":1}`,
    `{"+20":1}`,
    `{"dime":1}`,
    `{"20":-1}`,
    `{"20":1.5}`,
    `{"20":1000001}`,
    `{"20":1,"20":2}`,
  )
  expect json.try_decode<SentCash>(text) is none
}
