// Collectors look at the tubes, and record what they did at a station.
import error
import json { Json }
import server/db { Page, Tx }
import server/http { Created }
import server/owned
import server/verbs { Verbs }
import ./access { Collector, Manager, Person, VisitRecord }
import ./books { Books }
import ./cash { Cash, SentCash }
import ./ledger
import ./stations { Name }
import ./tubes { Tube }

pub fn add_routes(edit router: http.Router<Text>) {
  router.query("GET /stations/:id/tubes", show_tubes)
  router.change("POST /stations/:id/visits", record_visit)
  router.query("GET /stations/:id/visits", list_visits)
  router.change("DELETE /stations/:id/visits/:visit_id", withdraw_visit)
}

data Levels is Json { uploaded_through: Moment?, tubes: List<Tube> }

fn show_tubes(_: Person, edit tx: Tx, id: Int) -> Levels {
  station = stations.find(edit tx, id)
  Levels { uploaded_through: station.uploaded_through, tubes: ledger.levels(edit tx, station) }
}

// `box_seal` is the label on the cash box that the collector took away, if they took it.
data NewVisit is Json { at: Moment, refill: SentCash = Cash.none(), box_seal: Name? = none }
data Recorded is Json { id: Int }

fn record_visit(collector: Collector, edit tx: Tx, id: Int, new: NewVisit) -> Created<Recorded> {
  stations.check_time("at", new.at)
  if new.refill == Cash.none() and new.box_seal is none {
    fail error.bad_request("a visit needs a refill, a box_seal or both")
  }

  lock = access.lock_station(edit tx, id)
  station = stations.find(edit tx, id)

  // Later visits may have books from an older version, which missed some spills. Those aren't this
  // visit's fault, so they're found first.
  _ = ledger.rederive(edit tx, lock, new.at)

  // `rederive` fills in the real books.
  blank = json.AsText(Books.new(station.tubes.value))
  visit_id = tx.execute_one<Int>("""
    insert into {access.visits_to_change(lock)} (station_id, collector_id, at, refill, box_seal, books)
    values ({id}, {collector.id}, {new.at}, {json.AsText(new.refill)}, {new.box_seal}, {blank})
    on conflict do nothing returning id
    """)
    else fail error.conflict("a visit at that time or with that seal is recorded", code: "recorded")

  if ledger.rederive(edit tx, lock, new.at) is some(overfilled_at) {
    if not station.has_uploaded(overfilled_at) {
      fail error.conflict(
        "the refill doesn't fit so far, so send it again once the station has uploaded",
        code: "awaiting_uploads",
      )
    }

    fail error.conflict("the refill would put a tube over its capacity", code: "over_capacity")
  }

  Created(Recorded { id: visit_id })
}

fn list_visits(_: Person, edit tx: Tx, id: Int, paging: owned.Wanted<100>) -> Page<VisitRecord> {
  _ = stations.find(edit tx, id)
  tx.page<VisitRecord>(access.visit_records(id), "id desc", paging.page())
}

// Takes a mistaken visit out of the books, so that it can be recorded again. It stays on the list.
fn withdraw_visit(manager: Manager, edit tx: Tx, id: Int, visit_id: Int) {
  lock = access.lock_station(edit tx, id)
  at = error.found(tx.execute_one<Moment>("""
    update {access.visits_to_change(lock)}
    set withdrawn_at = now(), withdrawn_by = {access.manager_id(manager)}
    where id = {visit_id} and withdrawn_at is null returning at
    """))

  // With fewer coins in the tubes, no later refill can spill more.
  _ = ledger.rederive(edit tx, lock, at)
}
