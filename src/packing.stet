// Tells a collector which coins to take to a station today.
import error
import json { Json }
import time { Date }
import server/db
import server/http
import server/verbs { Verbs }
import ./access { Person }
import ./cash { Cash }
import ./history
import ./ledger
import ./planner
import ./stations
import ./tubes { Tube }

pub fn add_routes(edit router: http.Router<Text>) {
  // For the busiest stations the replay takes seconds, which it spends behind other requests.
  router.with(http.Options { slow: :finish }, group => {
    group.read("GET /stations/:id/packing-list", show_packing_list)
  })
}

// The replay's work grows with this.
const max_days_ahead = 31

data Wanted is http.Query { next_visit: Date }

// This has no count of customers, since a collector could work out the takings from one.
data PackingList {
  refill: Cash,
  lasts: Bool?,
  weekdays_ahead: Int,
  weekdays_replayed: Int,
  uploaded_through: Moment?,
  tubes: List<Tube>,
}

PackingList is Json { writes_null = true }

fn show_packing_list(_: Person, request: http.Request, id: Int, wanted: Wanted) -> PackingList {
  (station, levels, days) = db.snapshot(tx => {
    found = stations.find(edit tx, id)
    current = ledger.levels(edit tx, found)
    recent = history.recent_weekdays(edit tx, found, current)
    (found, current, recent)
  })

  weekdays_ahead = count_weekdays(station.zone().to_local(Clock.now()).date, wanted.next_visit)
  plan = request.compute(() => planner.plan(levels, days, weekdays_ahead))

  var refill = Cash.none()
  for i, tube in levels { refill.add(tube.denomination, plan.refill[i]) }

  PackingList {
    refill,
    lasts: plan.lasts,
    weekdays_ahead,
    weekdays_replayed: days.size,
    uploaded_through: station.uploaded_through,
    tubes: levels,
  }
}

// Both days count in full, since either visit may be at any hour.
fn count_weekdays(today: Date, next_visit: Date) -> Size {
  if not (0 <= time.days_between(today, next_visit) <= max_days_ahead) {
    fail error.with_field(
      error.bad_request("must be from today to {max_days_ahead} days ahead"),
      "next_visit",
    )
  }

  today.through(next_visit).count(day => day.weekday() <= 5)
}
