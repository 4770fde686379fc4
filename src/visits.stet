// Collectors look at the tubes, and record what they did at a station.
import error
import json { Json }
import server/db { Page, Tx }
import server/http { Created }
import server/owned
import server/verbs { Verbs }
import ./access { Collector, Manager, Person, VisitRecord }
import ./cash { Cash, SentCash }
import ./ledger
import ./stations { Name }
import ./tubes { Tube }

pub fn add_routes(edit router: http.Router<Text>) {
  router.query("GET /stations/:id/tubes", show_tubes)
  router.change("POST /stations/:id/visits", record_visit)
  router.query("GET /stations/:id/visits", list_visits)
  router.change("DELETE /stations/:id/visits/:visit_id", withdraw_visit)
}

data Levels is Json { uploaded_through: Moment?, tubes: List<Tube> }

fn show_tubes(_: Person, edit tx: Tx, id: Int) -> Levels {
  station = stations.find(edit tx, id)
  Levels { uploaded_through: station.uploaded_through, tubes: ledger.levels(edit tx, station) }
}

// `box_seal` is the label on the cash box that the collector took away, if they took it.
data NewVisit is Json { at: Moment, refill: SentCash = Cash.none(), box_seal: Name? = none }
data Recorded is Json { id: Int }

fn record_visit(collector: Collector, edit tx: Tx, id: Int, new: NewVisit) -> Created<Recorded> {
  stations.check_time("at", new.at)
  if new.refill == Cash.none() and new.box_seal is none {
    fail error.bad_request("a visit needs a refill, a box_seal or both")
  }

  lock = access.lock_station(edit tx, id)
  visit_id = ledger.add_visit(edit tx, lock, collector, new.at, new.refill, new.box_seal)
  Created(Recorded { id: visit_id })
}

fn list_visits(_: Person, edit tx: Tx, id: Int, paging: owned.Wanted<100>) -> Page<VisitRecord> {
  _ = stations.find(edit tx, id)
  tx.page<VisitRecord>(access.visit_records(id), "id desc", paging.page())
}

// Takes a mistaken visit out of the books, so that it can be recorded again. It stays on the list.
fn withdraw_visit(manager: Manager, edit tx: Tx, id: Int, visit_id: Int) {
  lock = access.lock_station(edit tx, id)
  ledger.withdraw_visit(edit tx, lock, manager, visit_id)
}
