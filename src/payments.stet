// A payment as a station sends it, and as it's saved.
import json { Json }
import sql { Row }
import time { Date }
import server/db { Tx }
import ./access { StationLock }
import ./booking
import ./cash { Cash, SentCash }
import ./stations { Station }

pub const max_amount = 1_000_000

pub type Number = Int where 1 <= it <= 1_000_000_000_000
pub type Amount = Int where 0 <= it <= max_amount

// `returned` isn't held to the price, since a station that's out of coins returns too little.
pub data Payment {
  number: Number,
  sent_date: Moment,
  price: Amount,
  taken: SentCash,
  returned: SentCash,
}

pub Payment is Json { sent_date as "at" }

// A payment that took less than its price is replayed at what it kept.
fn Payment.replayed_price(self) -> Int {
  claim result
    == if @price <= @taken.value() { @price } else { max(@taken.value() - @returned.value(), 0) }

  // The replay needs a price that the customer can pay.
  claim 0 <= result <= @taken.value()

  if @price <= @taken.worth() { @price } else { max(@taken.worth() - @returned.worth(), 0) }
}

// ## The saved row

// Postgres has no time before this one, in 4714 BC.
const first_storable = Moment.from_seconds(-210_866_803_200)

// - If the date that was sent is before `first_storable`, `at` is that, and `ancient_at` keeps the
//   date in microseconds from 1970, to compare with a repeat.
// - `last_possible_at` is the booked time of the last payment up to this one whose date was
//   possible. It's none in rows from older versions.
// - `price` is the one that's replayed. If the payment took less than the price that was sent, that
//   one is kept as `unmet_price`, to compare with a repeat.
pub data Stored {
  station_id: Int,
  number: Int,
  at: Moment,
  ancient_at: Int?,
  booked_at: Moment,
  last_possible_at: Moment?,
  day: Date,
  price: Int,
  unmet_price: Int?,
  taken: json.AsText<Cash>,
  returned: json.AsText<Cash>,
}

pub Stored is Row { last_possible_at as "last_dated_at" }

pub fn Stored.is_same_as(self, payment: Payment) -> Bool {
  (@ancient_at else @at.micros()) == payment.sent_date.micros()
    and (@unmet_price else @price) == payment.price
    and @taken.value == payment.taken
    and @returned.value == payment.returned
}

pub spec fn are_in_order(last_possible_at: Moment, rows: [Stored]) -> Bool {
  every j, row in rows {
    last_possible_at <= row.booked_at and every i in 0..j { rows[i].booked_at <= row.booked_at }
  }
}

pub fn to_rows(
  station: Station,
  new: [Payment],
  last_possible_at: Moment,
  now: Moment,
) -> List<Stored> {
  claim result.size == new.size and are_in_order(last_possible_at, result)
  claim every i, row in result { row.number == new[i].number and row.is_same_as(new[i]) }
  claim every row in result { row.at >= first_storable }
  claim every i, row in result { row.price == new[i].replayed_price() }
  claim every i, booked in booking.book(
    station,
    new.map(payment => payment.sent_date),
    last_possible_at,
    now,
  ) {
    result[i].booked_at == booked.booked_at
      and result[i].last_possible_at == booked.last_possible_at
  }

  local = station.zone()
  bookings = booking.book(station, new.map(payment => payment.sent_date), last_possible_at, now)
  List.filled_by(new.size, i => {
    (payment, booked) = (new[i], bookings[i])
    price = payment.replayed_price()
    Stored {
      station_id: station.id.value,
      number: payment.number,
      at: max(payment.sent_date, first_storable),
      ancient_at: if payment.sent_date < first_storable {
        payment.sent_date.micros()
      } else {
        none
      },
      booked_at: booked.booked_at,
      last_possible_at: booked.last_possible_at,
      day: local.to_local(booked.booked_at).date,
      price,
      unmet_price: if price == payment.price { none } else { payment.price },
      taken: json.AsText(payment.taken),
      returned: json.AsText(payment.returned),
    }
  })
}

// ## The table

pub data Latest is Row { number: Int, booked_at: Moment, last_possible_at: Moment }

// Its number is 0 if the station has no payments.
pub fn find_latest(edit tx: Tx, lock: StationLock) -> Latest {
  tx.one<Latest>("""
    select number, booked_at, coalesce(last_dated_at, booked_at) as last_possible_at
    from {access.payments()} where station_id = {lock.station_id} order by number desc limit 1
    """)
    else Latest { number: 0, booked_at: Moment.epoch(), last_possible_at: Moment.epoch() }
}

// Up to `count` of a station's payments, in order, from the one numbered `first`.
pub fn find_from(edit tx: Tx, lock: StationLock, first: Int, count: Size) -> List<Stored> {
  tx.all<Stored>("""
    select * from {access.payments()} where station_id = {lock.station_id} and number >= {first}
    order by number limit {count}
    """)
}

// Saved payments with impossible dates can't have been made later than the one that follows them.
pub fn move_back(edit tx: Tx, lock: StationLock, station: Station, to: Moment) {
  tx.execute("""
    update {access.payments_to_change(lock)}
    set booked_at = {to}, day = {station.zone().to_local(to).date} where booked_at > {to}
    """)
}

pub fn save(edit tx: Tx, lock: StationLock, rows: [Stored]) {
  _ = tx.insert_all(access.payments_to_change(lock), rows)
}
