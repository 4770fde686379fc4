// Reads the past days that a refill is tested against.
import json
import sql { Row }
import time { Date }
import server/db { Tx }
import ./access { Payments }
import ./cash { Cash }
import ./ledger
import ./replay { Customer, Day }
import ./stations { Station }
import ./tubes { Tube }

// Four weeks of them.
const max_weekdays = 20

data Sale is Row { taken: json.AsText<Cash>, returned: json.AsText<Cash>, price: Size }

// The station's latest weekdays, oldest first. A day that's only partly uploaded would look quieter
// than it was, so it's left out. So is one with no payments, such as a holiday or an outage.
pub fn recent_weekdays(edit tx: Tx, station: Station, levels: [Tube]) -> List<Day> {
  unfinished = station.unfinished_day() else return []
  newest_first = tx.all<Date>("""
    select distinct day from {replayed_payments(station)}
    where day < {unfinished} and extract(isodow from day) <= 5
    order by day desc limit {max_weekdays}
    """)

  var days = List<Day>()
  for day in newest_first.reversed() { days.push(customers_on(edit tx, station, day, levels)) }
  days
}

// A day can have any number of payments, since a clock that has stopped puts them all on one.
fn customers_on(edit tx: Tx, station: Station, day: Date, levels: [Tube]) -> Day {
  numbers =
    tx.all<Int>("select number from {replayed_payments(station)} where day = {day} order by number")

  var customers = List<Customer>()
  for chunk in numbers.chunks(ledger.payments_per_read) {
    for sale in tx.all<Sale>("""
      select taken, returned, price from {replayed_payments(station)}
      where number = any({chunk}) order by number
      """) {
      customers.push(Customer(levels, sale.taken.value, sale.returned.value, sale.price))
    }
  }

  customers
}

// A cancellation that returned just what it took is as if nobody had come. The database can compare
// the cash, by `cash.is_saved_in_one_way`.
fn replayed_payments(station: Station) -> sql.Rows<Payments> {
  access.payments().where("station_id = {station.id} and not (price = 0 and taken = returned)")
}
