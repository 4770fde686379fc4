// Stations upload the money that they took and returned.
import error
import json { Json }
import sql { Row }
import time { Date }
import server/db { Tx }
import server/http
import server/verbs { Verbs }
import ./access { PayStation, StationLock }
import ./cash { Cash, SentCash }
import ./ledger
import ./stations { Station }

pub fn add_routes(edit router: http.Router<Text>) {
  // The payments' own numbers make a repeat harmless.
  router.with(http.Options { max_body: 1 << 20 }, group => {
    group.change("POST /payments", upload, key: :ignored)
  })
}

const max_amount = 1_000_000

type Number = Int where 1 <= it <= 1_000_000_000_000
type Amount = Int where 0 <= it <= max_amount

// `returned` isn't held to the price, since a station that's out of coins returns too little.
data Payment is Json {
  number: Number,
  at: Moment,
  price: Amount,
  taken: SentCash,
  returned: SentCash,
}

type Batch = List<Payment> where it.size <= 1000, "must have at most 1000 payments"

// With `through`, the station says that it has now sent every payment up to that time.
data Upload is Json { through: Moment, payments: Batch }
data Receipt is Json { next_number: Int }

// `price` is the one that's replayed. If the payment took less than the price that was sent, that
// one is kept as `unmet_price`, to compare with a repeat.
data Stored is Row {
  station_id: Int,
  number: Int,
  at: Moment,
  booked_at: Moment,
  day: Date,
  price: Int,
  unmet_price: Int?,
  taken: json.AsText<Cash>,
  returned: json.AsText<Cash>,
}

data Latest is Row { number: Int, booked_at: Moment }

fn upload(caller: PayStation, edit tx: Tx, sent: Upload) -> Receipt {
  // Under the lock, it saves just the payments that are new, numbered on from the last one saved.
  claim before save(_, lock, rows) {
    last latest_payment(lock: lock) returned latest
      and rows.size == sent.payments.count(payment => payment.number > latest.number)
      and every i, row in rows {
        row.number == latest.number + 1 + i
          and row.is_same_as(sent.payments[sent.payments.size - rows.size + i])
      }
  }

  // Their times never fall as their numbers rise, which the ledger relies on.
  claim before save(_, _, rows) {
    last latest_payment returned latest and are_in_order(latest.booked_at, rows)
  }

  claim if succeeds { save.calls.size == 1 }

  // Every visit that comes after any of them is worked out again.
  claim after save(_, _, rows) returned _ {
    if succeeds and not rows.is_empty() {
      any ledger.rederive(_, _, since) returned _ {
        every row in rows { since <= row.booked_at }
      }
    }
  }

  claim before stations.find(_, _) { access.lock_station returned _ }

  check_upload(sent)
  now = Clock.now()
  lock = access.lock_station(edit tx, caller.station_id)
  station = stations.find(edit tx, lock.station_id)
  latest = latest_payment(edit tx, lock)

  repeats = sent.payments.count(payment => payment.number <= latest.number)
  proof repeats_come_first(sent.payments, latest.number)
  check_dates(sent.payments[repeats..], sent.through, now)
  if sent.payments.first() is some(first) and first.number > latest.number + 1 {
    fail error.conflict("payment {latest.number + 1} has to be uploaded first", code: "gap")
  }

  check_repeats(edit tx, lock.station_id, sent.payments[..repeats])

  new = to_rows(station, sent.payments[repeats..], latest.booked_at, now)
  save(edit tx, lock, new)

  // A payment has happened, so it's kept even if it shows that a later refill can't have fitted.
  if new.first() is some(first) { _ = ledger.rederive(edit tx, lock, first.booked_at) }

  tx.must_change("""
    update {access.stations()} set uploaded_through = greatest(uploaded_through, {sent.through})
    where id = {lock.station_id}
    """)

  Receipt { next_number: latest.number + new.size + 1 }
}

fn latest_payment(edit tx: Tx, lock: StationLock) -> Latest {
  tx.one<Latest>("""
    select number, booked_at from {access.payments()} where station_id = {lock.station_id}
    order by number desc limit 1
    """)
    else Latest { number: 0, booked_at: Moment.epoch() }
}

fn save(edit tx: Tx, lock: StationLock, rows: [Stored]) {
  _ = tx.insert_all(access.payments_to_change(lock), rows)
}

fn check_upload(sent: Upload) {
  claim if succeeds {
    every i, payment in sent.payments { payment.number == sent.payments[0].number + i }
  }

  stations.check_time("through", sent.through)
  for index, payment in sent.payments {
    if payment.number != sent.payments[0].number + index {
      fail error.bad_request("payment {payment.number} doesn't follow the one before it")
    }

    if payment.taken.worth() > max_amount {
      fail error.bad_request("payment {payment.number} must take at most {max_amount}")
    }
  }
}

// A station can send a later `through`, but can't change a payment. So an impossible date isn't
// refused, and nor is a repeat's, which may have become possible since it was saved.
fn check_dates(new: [Payment], through: Moment, now: Moment) {
  claim fails == any payment in new { is_believed(payment.at, now) and payment.at > through }

  for payment in new {
    if stations.is_possible_time(payment.at, now) and payment.at > through {
      fail error.bad_request("payment {payment.number} is dated after `through`")
    }
  }
}

spec fn is_believed(at: Moment, now: Moment) -> Bool { Moment.epoch() <= at <= now + 5m }

// A number that's reused for another payment is refused, since skipping it would lose its coins.
fn check_repeats(edit tx: Tx, station_id: Int, repeats: [Payment]) {
  first = repeats.first() else return
  stored = tx.all<Stored>("""
    select * from {access.payments()} where station_id = {station_id} and number >= {first.number}
    order by number limit {repeats.size}
    """)

  for index, payment in repeats {
    if not stored[index].is_same_as(payment) {
      fail error.conflict("payment {payment.number} was different before", code: "number_reused")
    }
  }
}

fn Stored.is_same_as(self, payment: Payment) -> Bool {
  @at == payment.at
    and (@unmet_price else @price) == payment.price
    and @taken.value == payment.taken
    and @returned.value == payment.returned
}

spec fn are_in_order(last_booked_at: Moment, rows: [Stored]) -> Bool {
  every j, row in rows {
    last_booked_at <= row.booked_at and every i in 0..j { rows[i].booked_at <= row.booked_at }
  }
}

// The numbers give the true order, so a payment that's dated before the last one shows that the
// station's clock was wrong, as an impossible date does. It's booked at the earliest time that it
// can really have been made.
fn to_rows(station: Station, new: [Payment], last_booked_at: Moment, now: Moment) -> List<Stored> {
  claim result.size == new.size and are_in_order(last_booked_at, result)
  claim every i, row in result { row.number == new[i].number and row.is_same_as(new[i]) }
  claim every i, row in result { row.price == new[i].replayed_price() }

  // A payment keeps its own time, unless that's impossible or before the last one's.
  claim every i, row in result {
    previous = if i == 0 { last_booked_at } else { result[i - 1].booked_at }
    if is_believed(row.at, now) and row.at >= previous {
      row.booked_at == row.at
    } else if station.uploaded_through is some(through) {
      row.booked_at == max(previous, through + 1us)
    } else {
      row.booked_at == previous
    }
  }

  // No date can push a payment into the future, where it would take every later one with it.
  claim every row in result {
    row.booked_at <= max(last_booked_at, now + 5m)
      or (station.uploaded_through is some(through) and row.booked_at <= through + 1us)
  }

  // One whose time had to be moved never goes in a box that was already fully uploaded. Nothing
  // comes after the last Moment, some 18,000 years from now, but no upload may be dated that late.
  claim if not station.has_uploaded(Moment.from_ms(time.max_millis)) {
    every row in result {
      row.booked_at == row.at or not station.has_uploaded(row.booked_at)
    }
  }

  // `through` covers its own moment too, and times are kept to the microsecond.
  first_unsent = station.uploaded_through.map(through => through + 1us) else last_booked_at
  local = station.zone()
  var rows = List<Stored>(), booked_at = last_booked_at
  for payment in new {
    earliest = max(booked_at, first_unsent)
    keeps_time = stations.is_possible_time(payment.at, now) and payment.at >= booked_at
    booked_at = if keeps_time { payment.at } else { earliest }
    price = payment.replayed_price()
    rows.push(Stored {
      station_id: station.id.value,
      number: payment.number,
      at: payment.at,
      booked_at,
      day: local.to_local(booked_at).date,
      price,
      unmet_price: if price == payment.price { none } else { payment.price },
      taken: json.AsText(payment.taken),
      returned: json.AsText(payment.returned),
    })
  }

  rows
}

// A payment that took less than its price is replayed at what it kept.
fn Payment.replayed_price(self) -> Int {
  claim result
    == if @price <= @taken.value() { @price } else { max(@taken.value() - @returned.value(), 0) }

  // The replay needs a price that the customer can pay.
  claim 0 <= result <= @taken.value()

  if @price <= @taken.worth() { @price } else { max(@taken.worth() - @returned.worth(), 0) }
}

// ## Proofs

proof fn repeats_come_first(sent: [Payment], latest: Int) {
  require every i, payment in sent { payment.number == sent[0].number + i }
  claim if sent.first() is some(first) {
    sent.count(payment => payment.number <= latest)
      == max(min(latest - first.number + 1, sent.size), 0)
  }

  if not sent.is_empty() { repeats_come_first(sent[..sent.size - 1], latest) }
}
