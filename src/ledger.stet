// Derives a station's books from its payments and visits, in the order that they happened.
//
// Each visit's row keeps the books as they stood then, so that nothing has to start from the
// station's first day. Records can arrive in any order, so whatever adds or withdraws one has to
// call `rederive`. A payment at the very moment of a visit counts as before it.
import error
import json
import sql { Row }
import time
import server/db { Tx }
import ./access { Collector, Manager, StationLock, Visits }
import ./books { Books }
import ./cash { Cash }
import ./stations { Station }
import ./tally { AtVisit, Tally }
import ./tubes { SortedTubes }

// Earlier and later than any record.
const beginning = Moment.epoch() - 1s
const end = Moment.from_ms(time.max_millis)

// The books, with everything in them up to and including a moment.
type Position { at: Moment, tally: Tally }

// `books` is as it was after the refill, and before the box was taken.
data Checkpoint is Row { at: Moment, box_seal: Text?, books: json.AsText<Books> }

data Visit is Row { id: Int, at: Moment, refill: json.AsText<Cash>, box_seal: Text?, spilled: Int }
data Movement is Row { taken: json.AsText<Cash>, returned: json.AsText<Cash> }

// What's in the tubes now, as far as the station has uploaded. It tells nothing of the box.
pub fn levels(edit tx: Tx, station: Station) -> SortedTubes {
  var position = last_visit_before(edit tx, station, end)
  position.advance(edit tx, station, end)
  position.tally.levels()
}

// Returns the new visit's id. Fails if it's been recorded already, or would overfill a tube.
pub fn add_visit(
  edit tx: Tx,
  lock: StationLock,
  collector: Collector,
  at: Moment,
  refill: Cash,
  box_seal: Text?,
) -> Int {
  // It's only accepted if, with it in the books, neither it nor a later refill spills any more.
  claim if succeeds { insert_visit(at: at, refill: refill) returned result }
  claim after insert_visit(at: inserted_at) returned _ {
    if succeeds { last rederive(since: inserted_at) returned none }
  }

  // A spill is only reported the first time that it's found, so no report of one may be dropped.
  claim after insert_visit returned _ {
    if succeeds {
      every rederive returned overfilled_at { overfilled_at is none }
    }
  }

  station = stations.find(edit tx, lock.station_id)

  // Later visits may have books from an older version, which missed some spills. Those aren't this
  // visit's fault, so they're found first.
  _ = rederive(edit tx, lock, at)

  id = insert_visit(edit tx, lock, station, collector, at, refill, box_seal)
  if rederive(edit tx, lock, at) is some(overfilled_at) {
    if not station.has_uploaded(overfilled_at) and fits_when_empty(station, refill) {
      fail error.conflict(
        "the refill doesn't fit so far, so send it again once the station has uploaded",
        code: "awaiting_uploads",
      )
    }

    fail error.conflict("the refill would put a tube over its capacity", code: "over_capacity")
  }

  id
}

// If it doesn't, no payment can make room for it.
fn fits_when_empty(station: Station, refill: Cash) -> Bool {
  var empty = Tally(station.tubes.value)
  empty.record_visit(refill, takes_box: false).spilled == 0
}

// It starts with blank books and nothing spilled. `rederive` fills in the real ones.
fn insert_visit(
  edit tx: Tx,
  lock: StationLock,
  station: Station,
  collector: Collector,
  at: Moment,
  refill: Cash,
  box_seal: Text?,
) -> Int {
  blank = json.AsText(Books.new(station.tubes.value))
  tx.execute_one<Int>("""
    insert into {access.visits_to_change(lock)} (station_id, collector_id, at, refill, box_seal, books)
    values ({lock.station_id}, {collector.id}, {at}, {json.AsText(refill)}, {box_seal}, {blank})
    on conflict do nothing returning id
    """)
    else fail error.conflict("a visit at that time or with that seal is recorded", code: "recorded")
}

// Fails with 404 unless it's one of the station's standing visits.
pub fn withdraw_visit(edit tx: Tx, lock: StationLock, manager: Manager, id: Int) {
  at = error.found(tx.execute_one<Moment>("""
    update {access.visits_to_change(lock)}
    set withdrawn_at = now(), withdrawn_by = {access.manager_id(manager)}
    where id = {id} and withdrawn_at is null returning at
    """))

  // With fewer coins in the tubes, no later refill can spill more.
  _ = rederive(edit tx, lock, at)
}

// Brings up to date every visit from `since` on. If any of their refills now spills more coins into
// the box than it did, returns the time of the first.
pub fn rederive(edit tx: Tx, lock: StationLock, since: Moment) -> Moment? {
  claim if succeeds {
    (result is none)
      == every save_books(_, _, visit, found) returned _ { found.spilled <= visit.spilled }
  }

  // None is left with its old books, even after one that spills.
  claim if succeeds {
    any visits_since(_, _, from) returned visits {
      from == since and every visit in visits {
        any save_books(_, _, saved, _) returned _ { saved.id == visit.id }
      }
    }
  }

  // What's saved with a visit is what the tally found for that visit's refill and box.
  claim before save_books(_, _, visit, found) {
    last Tally.record_visit(_, refill, takes_box) returned made
      and identical(made, found)
      and identical(refill, visit.refill.value)
      and takes_box == (visit.box_seal is not none)
  }

  // And the tally had been given the payments up to that visit's time.
  claim before save_books(_, _, visit, _) { last Position.advance(until: visit.at) returned _ }

  station = stations.find(edit tx, lock.station_id)
  later = visits_since(edit tx, station, since)
  if later.is_empty() { return none }

  var position = last_visit_before(edit tx, station, since), overfilled_at: Moment? = none
  for done, visit in later {
    invariant every earlier in later[..done] {
      any save_books(_, _, saved, _) returned _ { saved.id == earlier.id }
    }

    position.advance(edit tx, station, visit.at)
    found = position.tally.record_visit(visit.refill.value, visit.box_seal is not none)
    if found.spilled > visit.spilled and overfilled_at is none { overfilled_at = visit.at }
    save_books(edit tx, lock, visit, found)
  }

  overfilled_at
}

fn save_books(edit tx: Tx, lock: StationLock, visit: Visit, found: AtVisit) {
  tx.must_change("""
    update {access.visits_to_change(lock)}
    set books = {json.AsText(found.books)}, spilled = {found.spilled} where id = {visit.id}
    """)
}

fn visits_since(edit tx: Tx, station: Station, since: Moment) -> List<Visit> {
  tx.all<Visit>("select * from {standing_visits(station)} where at >= {since} order by at")
}

fn standing_visits(station: Station) -> sql.Rows<Visits> {
  access.visits().where("station_id = {station.id} and withdrawn_at is null")
}

fn last_visit_before(edit tx: Tx, station: Station, moment: Moment) -> Position {
  last = tx.one<Checkpoint>("""
    select at, box_seal, books from {standing_visits(station)}
    where at < {moment} order by at desc limit 1
    """)
    else return Position { at: beginning, tally: Tally(station.tubes.value) }

  Position { at: last.at, tally: Tally.resume(last.books.value, last.box_seal is not none) }
}

// Reading a few thousand payments at a time lets other requests have their turns.
pub const payments_per_read = 2000

// Adds the payments up to and including `until`. Their times never fall as their numbers rise, so
// those are one run of numbers.
fn Position.advance(edit self, edit tx: Tx, station: Station, until: Moment) {
  first = last_payment_by(edit tx, station, @at) + 1
  last = last_payment_by(edit tx, station, until)
  for start in first..=last by payments_per_read {
    for payment in tx.all<Movement>("""
      select taken, returned from {access.payments()} where station_id = {station.id}
      and number between {start} and {min(start + payments_per_read - 1, last)} order by number
      """) {
      @tally.record_payment(payment.taken.value, payment.returned.value)
    }
  }

  @at = until
}

// The number of the last payment up to and including a moment, or 0 if there's none.
fn last_payment_by(edit tx: Tx, station: Station, moment: Moment) -> Int {
  tx.one<Int>("""
    select number from {access.payments()} where station_id = {station.id} and booked_at <= {moment}
    order by booked_at desc, number desc limit 1
    """)
    else 0
}
