// Cash and payments, as a client writes them.
import json
import ./times { minute, on }

// Writes cash as the server does, smallest first and without its zeros.
pub fn cash_json(twenties: Int = 0, fifties: Int = 0, five_hundreds: Int = 0) -> Text {
  var object = json.object()
  for (name, count) in [("20", twenties), ("50", fifties), ("500", five_hundreds)] {
    if count > 0 { object = object.put(name, count) }
  }

  object.finish()
}

// ## Payments

pub fn payment(number: Int, at: Moment, taken: Str, returned: Str = `{}`, price: Int = 0) -> Text {
  `{"number":`
    + "{number}"
    + `,"at":"`
    + "{at}"
    + `","price":`
    + "{price}"
    + `,"taken":`
    + taken
    + `,"returned":`
    + returned
    + `}`
}

// An exact payment of one 20, at the minute of its number.
pub fn twenty(number: Int) -> Text { payment(number, minute(number), `{"20":1}`, price: 20) }

// An exact payment of this many 20s.
pub fn in_twenties(number: Int, at: Moment, count: Int) -> Text {
  payment(number, at, cash_json(twenties: count), price: 20 * count)
}

// The usual sale has a price of 180, takes a 200 and returns a 20.
pub fn sale(number: Int, at: Moment) -> Text { payment(number, at, `{"200":1}`, `{"20":1}`, 180) }

// These are all on Monday, February 15.
pub fn five_sales() -> List<Text> { List.filled_by(5, i => sale(i + 1, on("02-15 08:00"))) }

// A customer who was owed this much from a note, and got none of it.
pub fn short_changed(number: Int, at: Moment, change_due: Int) -> Text {
  payment(number, at, `{"500":1}`, price: 500 - change_due)
}

// ## For a test to draw

pub type Few = Int where 0 <= it <= 7

// Change that's owed, in tens. Full tubes of 20s and 50s hold 700.
pub type Tens = Int where 0 <= it <= 80

// Money for a test to draw. The usual tubes take the 20s and 50s, and a 500 is a note.
pub data Handful { twenties: Few, fifties: Few, five_hundreds: Few }

pub fn Handful.worth(self) -> Int { 20 * @twenties + 50 * @fifties + 500 * @five_hundreds }

pub fn Handful.json(self) -> Text { cash_json(@twenties, @fifties, @five_hundreds) }
