// The past days that a refill is tested against.
import json
import sql { Row }
import time { Date }
import server/db { Tx }
import ./access { Payments }
import ./calendar { Kind, WallTime }
import ./cash { Cash }
import ./customers { Customer }
import ./ledger
import ./planning { Settings }
import ./stations { Station }
import ./tubes { Tube }

// One day's customers, in order.
pub type Day = List<Customer>

// The past days of each kind, oldest first, and the moment up to which the tubes are known.
pub data History {
  weekdays: List<Day> = [],
  saturdays: List<Day> = [],
  sundays: List<Day> = [],
  uploaded_through: WallTime? = none,
}

pub fn History.days(self, kind: Kind) -> [Day] {
  match kind {
    :weekday => @weekdays
    :saturday => @saturdays
    :sunday => @sundays
  }
}

// The replay has enough runs for each past day to be the first of its kind in one of them.
pub fn History.runs(self) -> Size {
  claim every kind: Kind { @days(kind).size <= result }
  claim [@weekdays.size, @saturdays.size, @sundays.size].has(result)

  max(@weekdays.size, max(@saturdays.size, @sundays.size))
}

// It needs weekdays even if none of the dates is one.
pub fn History.can_play(self, dates: [Date]) -> Bool {
  not @weekdays.is_empty() and dates.all(date => not @days(Kind.of(date)).is_empty())
}

// Whether a customer who's replayed on that date comes after the moment of the last upload.
pub fn History.is_after_upload(self, date: Date, customer: Customer) -> Bool {
  @uploaded_through is some(through)
    and WallTime { date, time_of_day: customer.time_of_day }.is_later_than(through)
}

// ## Reading it from the payments

// That's 20 weekdays, 4 Saturdays and 4 Sundays.
const max_weeks = 4

data Sale is Row {
  booked_at: Moment,
  taken: json.AsText<Cash>,
  returned: json.AsText<Cash>,
  price: Size,
}

pub fn load(edit tx: Tx, station: Station, settings: Settings, levels: [Tube]) -> History {
  History {
    weekdays: recent(edit tx, station, settings, :weekday, levels),
    saturdays: recent(edit tx, station, settings, :saturday, levels),
    sundays: recent(edit tx, station, settings, :sunday, levels),
    uploaded_through: station.uploaded_through.map(through => WallTime(station.zone(), through)),
  }
}

// The station's latest days of one kind, oldest first, or none if it's switched off. A day that's
// only partly uploaded would look quieter than it was, so it's left out. So is one with no
// payments, such as a holiday or an outage.
fn recent(
  edit tx: Tx,
  station: Station,
  settings: Settings,
  kind: Kind,
  levels: [Tube],
) -> List<Day> {
  if not settings.plays(kind) { return [] }

  unfinished = station.unfinished_day() else return []
  newest_first = tx.all<Date>("""
    select distinct day from {replayed_payments(station)}
    where day < {unfinished} and extract(isodow from day) between {kind.first_day} and {kind.last_day}
    order by day desc limit {max_weeks * kind.days_per_week()}
    """)

  var days = List<Day>()
  for day in newest_first.reversed() { days.push(customers_on(edit tx, station, day, levels)) }
  days
}

// A day can have any number of payments, since a clock that has stopped puts them all on one.
fn customers_on(edit tx: Tx, station: Station, day: Date, levels: [Tube]) -> Day {
  numbers =
    tx.all<Int>("select number from {replayed_payments(station)} where day = {day} order by number")

  local = station.zone()
  var customers = List<Customer>()
  for chunk in numbers.chunks(ledger.payments_per_read) {
    for sale in tx.all<Sale>("""
      select booked_at, taken, returned, price from {replayed_payments(station)}
      where number = any({chunk}) order by number
      """) {
      time_of_day = WallTime(local, sale.booked_at).time_of_day
      customers.push(
        Customer(levels, time_of_day, sale.taken.value, sale.returned.value, sale.price)
      )
    }
  }

  customers
}

// A cancellation that returned just what it took is as if nobody had come. The database can compare
// the cash, by `cash.is_saved_in_one_way`.
fn replayed_payments(station: Station) -> sql.Rows<Payments> {
  access.payments().where("station_id = {station.id} and not (price = 0 and taken = returned)")
}
