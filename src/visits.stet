// Collectors look at the tubes, and record what they did at a station.
import error
import json { Json }
import server/db { Tx }
import server/http { Created }
import server/verbs { Verbs }
import ./access { Collector, Person }
import ./books { Books }
import ./cash { Cash, SentCash }
import ./ledger
import ./stations { Name }
import ./tubes { Tube }

pub fn add_routes(edit router: http.Router<Text>) {
  router.query("GET /stations/:id/tubes", show_tubes)
  router.change("POST /stations/:id/visits", record_visit)
}

data Levels is Json { uploaded_through: Moment?, tubes: List<Tube> }

fn show_tubes(_: Person, edit tx: Tx, id: Int) -> Levels {
  station = stations.find(edit tx, id)
  Levels { uploaded_through: station.uploaded_through, tubes: ledger.levels(edit tx, station) }
}

// `box_seal` is the label on the cash box that the collector took away, if they took it.
data NewVisit is Json { at: Moment, refill: SentCash = Cash.none(), box_seal: Name? = none }
data Recorded is Json { id: Int }

fn record_visit(collector: Collector, edit tx: Tx, id: Int, new: NewVisit) -> Created<Recorded> {
  stations.check_time("at", new.at)
  if new.refill == Cash.none() and new.box_seal is none {
    fail error.bad_request("a visit needs a refill, a box_seal or both")
  }

  lock = access.lock_station(edit tx, id)
  station = stations.find(edit tx, id)

  // `rederive` fills in the real books.
  blank = json.AsText(Books.new(station.tubes.value))
  visit_id = tx.execute_one<Int>("""
    insert into {access.visits_to_change(lock)} (station_id, collector_id, at, refill, box_seal, books)
    values ({id}, {collector.id}, {new.at}, {json.AsText(new.refill)}, {new.box_seal}, {blank})
    on conflict do nothing returning id
    """)
    else fail error.conflict("a visit at that time or with that seal is recorded", code: "recorded")

  if ledger.rederive(edit tx, lock, new.at) is some(overfilled_at) {
    if not station.has_uploaded(overfilled_at) {
      fail error.conflict(
        "the refill doesn't fit so far, so send it again once the station has uploaded",
        code: "awaiting_uploads",
      )
    }

    fail error.conflict("the refill would put a tube over its capacity", code: "over_capacity")
  }

  Created(Recorded { id: visit_id })
}
