// Stations upload the money that they took and returned.
import error
import json { Json }
import sql { Row }
import time { Date }
import server/db { Tx }
import server/http
import server/verbs { Verbs }
import ./access { PayStation, StationLock }
import ./booking
import ./cash { Cash, SentCash }
import ./ledger
import ./stations { Station }

pub fn add_routes(edit router: http.Router<Text>) {
  // The payments' own numbers make a repeat harmless.
  router.with(http.Options { max_body: 1 << 20 }, group => {
    group.change("POST /payments", upload, key: :ignored)
  })
}

const max_amount = 1_000_000

type Number = Int where 1 <= it <= 1_000_000_000_000
type Amount = Int where 0 <= it <= max_amount

// `returned` isn't held to the price, since a station that's out of coins returns too little.
data Payment {
  number: Number,
  sent_date: Moment,
  price: Amount,
  taken: SentCash,
  returned: SentCash,
}

Payment is Json { sent_date as "at" }

type Batch = List<Payment> where it.size <= 1000, "must have at most 1000 payments"

// With `through`, the station says that it has now sent every payment up to that time.
data Upload is Json { through: Moment, payments: Batch }
data Receipt is Json { next_number: Int }

// Postgres has no time before this one, in 4714 BC.
const first_storable = Moment.from_seconds(-210_866_803_200)

// - If the date that was sent is before `first_storable`, `at` is that, and `ancient_at` keeps the
//   date in microseconds from 1970, to compare with a repeat.
// - `last_possible_at` is the booked time of the last payment up to this one whose date was
//   possible. It's none in rows from older versions.
// - `price` is the one that's replayed. If the payment took less than the price that was sent, that
//   one is kept as `unmet_price`, to compare with a repeat.
data Stored {
  station_id: Int,
  number: Int,
  at: Moment,
  ancient_at: Int?,
  booked_at: Moment,
  last_possible_at: Moment?,
  day: Date,
  price: Int,
  unmet_price: Int?,
  taken: json.AsText<Cash>,
  returned: json.AsText<Cash>,
}

Stored is Row { last_possible_at as "last_dated_at" }

data Latest is Row { number: Int, booked_at: Moment, last_possible_at: Moment }

fn upload(caller: PayStation, edit tx: Tx, sent: Upload) -> Receipt {
  // Under the lock, it saves just the payments that are new, numbered on from the last one saved.
  claim before save(_, lock, rows) {
    last latest_payment(lock: lock) returned latest
      and rows.size == sent.payments.count(payment => payment.number > latest.number)
      and every i, row in rows {
        row.number == latest.number + 1 + i
          and row.is_same_as(sent.payments[sent.payments.size - rows.size + i])
      }
  }

  // Their times never fall as their numbers rise, which the ledger relies on.
  claim before save(_, _, rows) {
    last latest_payment returned latest
      and are_in_order(latest.last_possible_at, rows)
      and if rows.first() is some(first) and first.booked_at < latest.booked_at {
        move_back(to: first.booked_at) returned _
      }
  }

  // They're booked on from the last possible date, and not from any impossible one since.
  claim before save(_, _, rows) {
    last latest_payment returned latest
      and last to_rows(last_possible_at: latest.last_possible_at) returned made
      and identical(made, rows)
  }

  // Only those that came after the last possible date are ever moved, and no further than that.
  claim before move_back(_, _, _, to) {
    last latest_payment returned latest and latest.last_possible_at <= to
  }

  claim if succeeds { save.calls.size == 1 }

  // Every visit that comes after any of them is worked out again.
  claim after save(_, _, rows) returned _ {
    if succeeds and not rows.is_empty() {
      any ledger.rederive(_, _, since) returned _ {
        every row in rows { since <= row.booked_at }
      }
    }
  }

  claim before stations.find(_, _) { access.lock_station returned _ }

  check_upload(sent)
  now = Clock.now()
  lock = access.lock_station(edit tx, caller.station_id)
  station = stations.find(edit tx, lock.station_id)
  latest = latest_payment(edit tx, lock)

  repeats = sent.payments.count(payment => payment.number <= latest.number)
  proof repeats_come_first(sent.payments, latest.number)
  check_dates(sent.payments[repeats..], sent.through, now)
  if sent.payments.first() is some(first) and first.number > latest.number + 1 {
    fail error.conflict("payment {latest.number + 1} has to be uploaded first", code: "gap")
  }

  check_repeats(edit tx, lock.station_id, sent.payments[..repeats])

  new = to_rows(station, sent.payments[repeats..], latest.last_possible_at, now)
  if new.first() is some(first) and first.booked_at < latest.booked_at {
    move_back(edit tx, lock, station, first.booked_at)
  }

  save(edit tx, lock, new)

  // A payment has happened, so it's kept even if it shows that a later refill can't have fitted.
  if new.first() is some(first) { _ = ledger.rederive(edit tx, lock, first.booked_at) }

  tx.must_change("""
    update {access.stations()} set uploaded_through = greatest(uploaded_through, {sent.through})
    where id = {lock.station_id}
    """)

  Receipt { next_number: latest.number + new.size + 1 }
}

fn latest_payment(edit tx: Tx, lock: StationLock) -> Latest {
  tx.one<Latest>("""
    select number, booked_at, coalesce(last_dated_at, booked_at) as last_possible_at
    from {access.payments()} where station_id = {lock.station_id} order by number desc limit 1
    """)
    else Latest { number: 0, booked_at: Moment.epoch(), last_possible_at: Moment.epoch() }
}

// Saved payments with impossible dates can't have been made later than the one that follows them.
fn move_back(edit tx: Tx, lock: StationLock, station: Station, to: Moment) {
  tx.execute("""
    update {access.payments_to_change(lock)}
    set booked_at = {to}, day = {station.zone().to_local(to).date} where booked_at > {to}
    """)
}

fn save(edit tx: Tx, lock: StationLock, rows: [Stored]) {
  _ = tx.insert_all(access.payments_to_change(lock), rows)
}

fn check_upload(sent: Upload) {
  claim if succeeds {
    every i, payment in sent.payments { payment.number == sent.payments[0].number + i }
  }

  stations.check_time("through", sent.through)
  for index, payment in sent.payments {
    if payment.number != sent.payments[0].number + index {
      fail error.bad_request("payment {payment.number} doesn't follow the one before it")
    }

    if payment.taken.worth() > max_amount {
      fail error.bad_request("payment {payment.number} must take at most {max_amount}")
    }
  }
}

// A station can send a later `through`, but can't change a payment. So an impossible date isn't
// refused, and nor is a repeat's, which may have become possible since it was saved.
fn check_dates(new: [Payment], through: Moment, now: Moment) {
  claim fails == any payment in new {
    booking.is_possible(payment.sent_date, now) and payment.sent_date > through
  }

  for payment in new {
    if stations.is_possible_time(payment.sent_date, now) and payment.sent_date > through {
      fail error.bad_request("payment {payment.number} is dated after `through`")
    }
  }
}

// A number that's reused for another payment is refused, since skipping it would lose its coins.
fn check_repeats(edit tx: Tx, station_id: Int, repeats: [Payment]) {
  first = repeats.first() else return
  stored = tx.all<Stored>("""
    select * from {access.payments()} where station_id = {station_id} and number >= {first.number}
    order by number limit {repeats.size}
    """)

  for index, payment in repeats {
    if not stored[index].is_same_as(payment) {
      fail error.conflict("payment {payment.number} was different before", code: "number_reused")
    }
  }
}

fn Stored.is_same_as(self, payment: Payment) -> Bool {
  (@ancient_at else @at.micros()) == payment.sent_date.micros()
    and (@unmet_price else @price) == payment.price
    and @taken.value == payment.taken
    and @returned.value == payment.returned
}

spec fn are_in_order(last_possible_at: Moment, rows: [Stored]) -> Bool {
  every j, row in rows {
    last_possible_at <= row.booked_at and every i in 0..j { rows[i].booked_at <= row.booked_at }
  }
}

fn to_rows(
  station: Station,
  new: [Payment],
  last_possible_at: Moment,
  now: Moment,
) -> List<Stored> {
  claim result.size == new.size and are_in_order(last_possible_at, result)
  claim every i, row in result { row.number == new[i].number and row.is_same_as(new[i]) }
  claim every row in result { row.at >= first_storable }
  claim every i, row in result { row.price == new[i].replayed_price() }
  claim every i, booked in booking.book(
    station,
    new.map(payment => payment.sent_date),
    last_possible_at,
    now,
  ) {
    result[i].booked_at == booked.booked_at
      and result[i].last_possible_at == booked.last_possible_at
  }

  local = station.zone()
  bookings = booking.book(station, new.map(payment => payment.sent_date), last_possible_at, now)
  List.filled_by(new.size, i => {
    (payment, booked) = (new[i], bookings[i])
    price = payment.replayed_price()
    Stored {
      station_id: station.id.value,
      number: payment.number,
      at: max(payment.sent_date, first_storable),
      ancient_at: if payment.sent_date < first_storable {
        payment.sent_date.micros()
      } else {
        none
      },
      booked_at: booked.booked_at,
      last_possible_at: booked.last_possible_at,
      day: local.to_local(booked.booked_at).date,
      price,
      unmet_price: if price == payment.price { none } else { payment.price },
      taken: json.AsText(payment.taken),
      returned: json.AsText(payment.returned),
    }
  })
}

// A payment that took less than its price is replayed at what it kept.
fn Payment.replayed_price(self) -> Int {
  claim result
    == if @price <= @taken.value() { @price } else { max(@taken.value() - @returned.value(), 0) }

  // The replay needs a price that the customer can pay.
  claim 0 <= result <= @taken.value()

  if @price <= @taken.worth() { @price } else { max(@taken.worth() - @returned.worth(), 0) }
}

// ## Proofs

proof fn repeats_come_first(sent: [Payment], latest: Int) {
  require every i, payment in sent { payment.number == sent[0].number + i }
  claim if sent.first() is some(first) {
    sent.count(payment => payment.number <= latest)
      == max(min(latest - first.number + 1, sent.size), 0)
  }

  if not sent.is_empty() { repeats_come_first(sent[..sent.size - 1], latest) }
}
