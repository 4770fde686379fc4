// A payment as a station sends it, and as it's saved.
import json { Json }
import sql { Row }
import time { Date }
import server/db { Tx }
import ./access { StationLock }
import ./booking
import ./cash { Cash, SentCash }
import ./stations { Station }

pub const max_amount = 1_000_000

pub type Number = Int where 1 <= it <= 1_000_000_000_000
pub type Amount = Int where 0 <= it <= max_amount

// `returned` isn't held to the price, since a station that's out of coins returns too little.
pub data Payment {
  number: Number,
  sent_date: Moment,
  price: Amount,
  taken: SentCash,
  returned: SentCash,
}

pub Payment is Json { sent_date as "at" }

// A payment that took less than its price is replayed at what it kept.
fn Payment.replayed_price(self) -> Int {
  claim result
    == if @price <= @taken.value() { @price } else { max(@taken.value() - @returned.value(), 0) }

  // The replay needs a price that the customer can pay.
  claim 0 <= result <= @taken.value()

  if @price <= @taken.worth() { @price } else { max(@taken.worth() - @returned.worth(), 0) }
}

// ## The saved row

// Postgres has no time before this one, in 4714 BC.
const first_storable = Moment.from_seconds(-210_866_803_200)

// The date that was sent, which is only kept to compare with a repeat. If it's too old for
// Postgres, `storable` just fills its column, and `ancient_micros` has the real date.
pub data SavedDate { storable: Moment, ancient_micros: Int? }

pub SavedDate is Row {
  storable as "at"
  ancient_micros as "ancient_at"
}

fn SavedDate.new(sent: Moment) -> SavedDate {
  claim result.sent_micros() == sent.micros()

  if sent < first_storable {
    SavedDate { storable: first_storable, ancient_micros: sent.micros() }
  } else {
    SavedDate { storable: sent, ancient_micros: none }
  }
}

// In microseconds from 1970.
fn SavedDate.sent_micros(self) -> Int { @ancient_micros else @storable.micros() }

// If the payment took less than the price that was sent, that's kept as `unmet`, to compare with a
// repeat.
pub data SavedPrice { replayed: Int, unmet: Int? }

pub SavedPrice is Row {
  replayed as "price"
  unmet as "unmet_price"
}

fn SavedPrice.new(payment: Payment) -> SavedPrice {
  claim result.as_sent() == payment.price

  replayed = payment.replayed_price()
  SavedPrice { replayed, unmet: if replayed == payment.price { none } else { payment.price } }
}

fn SavedPrice.as_sent(self) -> Int { @unmet else @replayed }

// `booked_at` and `last_possible_at` are the payment's `Booking`. Rows from older versions lack the
// second.
pub data Stored {
  station_id: Int,
  number: Int,
  sent_date: SavedDate,
  booked_at: Moment,
  last_possible_at: Moment?,
  day: Date,
  price: SavedPrice,
  taken: json.AsText<Cash>,
  returned: json.AsText<Cash>,
}

pub Stored is Row { last_possible_at as "last_dated_at" }

pub fn Stored.is_same_as(self, payment: Payment) -> Bool {
  @sent_date.sent_micros() == payment.sent_date.micros()
    and @price.as_sent() == payment.price
    and @taken.value == payment.taken
    and @returned.value == payment.returned
}

pub spec fn are_in_order(last_possible_at: Moment, rows: [Stored]) -> Bool {
  every j, row in rows {
    last_possible_at <= row.booked_at and every i in 0..j { rows[i].booked_at <= row.booked_at }
  }
}

pub fn to_rows(
  station: Station,
  new: [Payment],
  last_possible_at: Moment,
  now: Moment,
) -> List<Stored> {
  claim result.size == new.size and are_in_order(last_possible_at, result)
  claim every i, row in result { row.number == new[i].number and row.is_same_as(new[i]) }
  claim every row in result { row.sent_date.storable >= first_storable }
  claim every i, row in result { row.price.replayed == new[i].replayed_price() }
  claim every i, booked in booking.book(station, dates_of(new), last_possible_at, now) {
    result[i].booked_at == booked.booked_at
      and result[i].last_possible_at == booked.last_possible_at
  }

  local = station.zone()
  bookings = booking.book(station, dates_of(new), last_possible_at, now)
  List.filled_by(new.size, i => {
    (payment, booked) = (new[i], bookings[i])
    Stored {
      station_id: station.id.value,
      number: payment.number,
      sent_date: SavedDate(payment.sent_date),
      booked_at: booked.booked_at,
      last_possible_at: booked.last_possible_at,
      day: local.to_local(booked.booked_at).date,
      price: SavedPrice(payment),
      taken: json.AsText(payment.taken),
      returned: json.AsText(payment.returned),
    }
  })
}

fn dates_of(sent: [Payment]) -> List<Moment> {
  claim result.size == sent.size and every i, date in result { date == sent[i].sent_date }

  sent.map(payment => payment.sent_date)
}

// ## The table

pub data Latest is Row { number: Int, booked_at: Moment, last_possible_at: Moment }

// Its number is 0 if the station has no payments.
pub fn find_latest(edit tx: Tx, lock: StationLock) -> Latest {
  tx.one<Latest>("""
    select number, booked_at, coalesce(last_dated_at, booked_at) as last_possible_at
    from {access.payments()} where station_id = {lock.station_id} order by number desc limit 1
    """)
    else Latest { number: 0, booked_at: Moment.epoch(), last_possible_at: Moment.epoch() }
}

// Up to `count` of a station's payments, in order, from the one numbered `first`.
pub fn find_from(edit tx: Tx, lock: StationLock, first: Int, count: Size) -> List<Stored> {
  tx.all<Stored>("""
    select * from {access.payments()} where station_id = {lock.station_id} and number >= {first}
    order by number limit {count}
    """)
}

// Saved payments with impossible dates can't have been made later than the one that follows them.
pub fn move_back(edit tx: Tx, lock: StationLock, station: Station, to: Moment) {
  tx.execute("""
    update {access.payments_to_change(lock)}
    set booked_at = {to}, day = {station.zone().to_local(to).date} where booked_at > {to}
    """)
}

pub fn save(edit tx: Tx, lock: StationLock, rows: [Stored]) {
  _ = tx.insert_all(access.payments_to_change(lock), rows)
}
