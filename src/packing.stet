// Tells a collector which coins to take to a station today.
import error
import json { Json }
import time { Date }
import server/db
import server/http
import server/verbs { Verbs }
import ./access { Person }
import ./cash { Cash }
import ./history
import ./ledger
import ./planner
import ./replay { Day }
import ./stations
import ./tubes { SortedTubes, Tube }

pub fn add_routes(edit router: http.Router<Text>) {
  router.read("GET /stations/:id/packing-list", show_packing_list)
}

// The replay's work grows with this.
const max_days_ahead = 31

data Wanted is http.Query { next_visit: Date }

// This has no count of customers, since a collector could work out the takings from one.
type PackingList {
  refill: Cash,
  lasts: Bool?,
  weekdays_ahead: Int,
  weekdays_replayed: Int,
  uploaded_through: Moment?,
  tubes: List<Tube>,
}
  // Each coin on the list has a tube, with room for it.
  // allow(slow-guard): a list is only ever written, and has at most 8 tubes.
  claim every d, count in @refill.counts {
    any tube in @tubes {
      tube.denomination == d and tube.coins + count <= tube.capacity
    }
  }

PackingList is Json { writes_null = true }

fn show_packing_list(_: Person, request: http.Request, id: Int, wanted: Wanted) -> PackingList {
  (station, levels, days) = db.snapshot(tx => {
    found = stations.find(edit tx, id)
    current = ledger.levels(edit tx, found)
    recent = history.recent_weekdays(edit tx, found, current)
    (found, current, recent)
  })

  weekdays_ahead = count_weekdays(station.zone().to_local(Clock.now()).date, wanted.next_visit)

  // For the busiest stations the replay takes seconds, which it spends behind other requests.
  request.compute(() => PackingList(levels, days, weekdays_ahead, station.uploaded_through))
}

fn PackingList.new(
  levels: SortedTubes,
  days: [Day],
  weekdays_ahead: Size,
  uploaded_through: Moment?,
) -> PackingList {
  // The coins that are listed are the ones that were replayed.
  spec planned = planner.plan(levels, days, weekdays_ahead)
  claim every i, tube in levels { result.refill.count(tube.denomination) == planned.refill[i] }
  claim result.lasts == planned.lasts and result.tubes == levels

  plan = planner.plan(levels, days, weekdays_ahead)
  PackingList {
    refill: as_cash(levels, plan.refill),
    lasts: plan.lasts,
    weekdays_ahead,
    weekdays_replayed: days.size,
    uploaded_through,
    tubes: levels,
  }
}

// The coins that a plan puts in each tube, and no others.
fn as_cash(levels: SortedTubes, refill: [Size]) -> Cash {
  require refill.size == levels.size
  claim every i, tube in levels { result.count(tube.denomination) == refill[i] }
  claim every d, _ in result.counts {
    any tube in levels { tube.denomination == d }
  }

  var cash = Cash.none()
  for i, tube in levels { cash.add(tube.denomination, refill[i]) }
  cash
}

// Both days count in full, since either visit may be at any hour.
fn count_weekdays(today: Date, next_visit: Date) -> Size {
  if not (0 <= time.days_between(today, next_visit) <= max_days_ahead) {
    fail error.with_field(
      error.bad_request("must be from today to {max_days_ahead} days ahead"),
      "next_visit",
    )
  }

  today.through(next_visit).count(day => day.weekday() <= 5)
}
