// Stations upload the money that they took and returned.
import error
import json { Json }
import server/db { Tx }
import server/http
import server/verbs { Verbs }
import ./access { PayStation, StationLock }
import ./booking
import ./ledger
import ./payments { Payment, max_amount }
import ./stations

pub fn add_routes(edit router: http.Router<Text>) {
  // The payments' own numbers make a repeat harmless.
  router.with(http.Options { max_body: 1 << 20 }, group => {
    group.change("POST /payments", upload, key: :ignored)
  })
}

type Batch = List<Payment> where it.size <= 1000, "must have at most 1000 payments"

// With `through`, the station says that it has now sent every payment up to that time.
data Upload is Json { through: Moment, payments: Batch }
data Receipt is Json { next_number: Int }

fn upload(caller: PayStation, edit tx: Tx, sent: Upload) -> Receipt {
  // Under the lock, it saves just the payments that are new, numbered on from the last one saved.
  claim before payments.save(_, lock, rows) {
    last payments.find_latest(lock: lock) returned latest
      and rows.size == sent.payments.count(payment => payment.number > latest.number)
      and every i, row in rows {
        row.number == latest.number + 1 + i
          and row.is_same_as(sent.payments[sent.payments.size - rows.size + i])
      }
  }

  // Their times never fall as their numbers rise, which the ledger relies on.
  claim before payments.save(_, _, rows) {
    last payments.find_latest returned latest
      and payments.are_in_order(latest.last_possible_at, rows)
      and if rows.first() is some(first) and first.booked_at < latest.booked_at {
        payments.move_back(to: first.booked_at) returned _
      }
  }

  // They're booked on from the last possible date, and not from any impossible one since.
  claim before payments.save(_, _, rows) {
    last payments.find_latest returned latest
      and last payments.to_rows(last_possible_at: latest.last_possible_at) returned made
      and identical(made, rows)
  }

  // Only those that came after the last possible date are ever moved, and no further than that.
  claim before payments.move_back(_, _, _, to) {
    last payments.find_latest returned latest and latest.last_possible_at <= to
  }

  claim if succeeds { payments.save.calls.size == 1 }

  // Every visit that comes after any of them is worked out again.
  claim after payments.save(_, _, rows) returned _ {
    if succeeds and not rows.is_empty() {
      any ledger.rederive(_, _, since) returned _ {
        every row in rows { since <= row.booked_at }
      }
    }
  }

  claim before stations.find(_, _) { access.lock_station returned _ }

  check_upload(sent)
  now = Clock.now()
  lock = access.lock_station(edit tx, caller.station_id)
  station = stations.find(edit tx, lock.station_id)
  latest = payments.find_latest(edit tx, lock)

  repeats = sent.payments.count(payment => payment.number <= latest.number)
  proof repeats_come_first(sent.payments, latest.number)
  check_dates(sent.payments[repeats..], sent.through, now)
  if sent.payments.first() is some(first) and first.number > latest.number + 1 {
    fail error.conflict("payment {latest.number + 1} has to be uploaded first", code: "gap")
  }

  check_repeats(edit tx, lock, sent.payments[..repeats])

  new = payments.to_rows(station, sent.payments[repeats..], latest.last_possible_at, now)
  if new.first() is some(first) and first.booked_at < latest.booked_at {
    payments.move_back(edit tx, lock, station, first.booked_at)
  }

  payments.save(edit tx, lock, new)

  // A payment has happened, so it's kept even if it shows that a later refill can't have fitted.
  if new.first() is some(first) { _ = ledger.rederive(edit tx, lock, first.booked_at) }

  tx.must_change("""
    update {access.stations()} set uploaded_through = greatest(uploaded_through, {sent.through})
    where id = {lock.station_id}
    """)

  Receipt { next_number: latest.number + new.size + 1 }
}

fn check_upload(sent: Upload) {
  claim if succeeds {
    every i, payment in sent.payments { payment.number == sent.payments[0].number + i }
  }

  stations.check_time("through", sent.through)
  for index, payment in sent.payments {
    if payment.number != sent.payments[0].number + index {
      fail error.bad_request("payment {payment.number} doesn't follow the one before it")
    }

    if payment.taken.worth() > max_amount {
      fail error.bad_request("payment {payment.number} must take at most {max_amount}")
    }
  }
}

// A station can send a later `through`, but can't change a payment. So an impossible date isn't
// refused, and nor is a repeat's, which may have become possible since it was saved.
fn check_dates(new: [Payment], through: Moment, now: Moment) {
  claim fails == any payment in new {
    booking.is_possible(payment.sent_date, now) and payment.sent_date > through
  }

  for payment in new {
    if stations.is_possible_time(payment.sent_date, now) and payment.sent_date > through {
      fail error.bad_request("payment {payment.number} is dated after `through`")
    }
  }
}

// A number that's reused for another payment is refused, since skipping it would lose its coins.
fn check_repeats(edit tx: Tx, lock: StationLock, repeats: [Payment]) {
  first = repeats.first() else return
  stored = payments.find_from(edit tx, lock, first.number, repeats.size)
  for index, payment in repeats {
    if not stored[index].is_same_as(payment) {
      fail error.conflict("payment {payment.number} was different before", code: "number_reused")
    }
  }
}

// ## Proofs

proof fn repeats_come_first(sent: [Payment], latest: Int) {
  require every i, payment in sent { payment.number == sent[0].number + i }
  claim if sent.first() is some(first) {
    sent.count(payment => payment.number <= latest)
      == max(min(latest - first.number + 1, sent.size), 0)
  }

  if not sent.is_empty() { repeats_come_first(sent[..sent.size - 1], latest) }
}
