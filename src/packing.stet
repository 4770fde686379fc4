// Tells a collector which coins to take to a station today.
import error
import json { Json }
import time { Date }
import server/db
import server/http
import server/verbs { Verbs }
import ./access { Person }
import ./cash { Cash }
import ./history
import ./ledger
import ./planner
import ./replay { Day }
import ./stations
import ./tubes { SortedTubes, Tube }

pub fn add_routes(edit router: http.Router<Text>) {
  router.read("GET /stations/:id/packing-list", show_packing_list)
}

// The replay's work grows with this.
const max_days_ahead = 31

// After more than this, the books say too little about what's in the tubes.
const max_weekdays_missing = 10

data Wanted is http.Query { next_visit: Date }

// This has no count of customers, since a collector could work out the takings from one.
type PackingList {
  refill: Cash,
  lasts: Bool?,
  weekdays_missing: Int?,
  weekdays_ahead: Int,
  weekdays_replayed: Int,
  uploaded_through: Moment?,
  tubes: List<Tube>,
}
  // Each coin on the list has a tube, with room for it.
  // allow(slow-guard): a list is only ever written, and has at most 8 tubes.
  claim every d, count in @refill.counts {
    any tube in @tubes {
      tube.denomination == d and tube.coins + count <= tube.capacity
    }
  }

PackingList is Json { writes_null = true }

fn show_packing_list(_: Person, request: http.Request, id: Int, wanted: Wanted) -> PackingList {
  (station, levels, days) = db.snapshot(tx => {
    found = stations.find(edit tx, id)
    current = ledger.levels(edit tx, found)
    recent = history.recent_weekdays(edit tx, found, current)
    (found, current, recent)
  })

  today = station.zone().to_local(Clock.now()).date
  check_next_visit(today, wanted.next_visit)
  dates = Dates { unfinished: station.unfinished_day(), today, next_visit: wanted.next_visit }

  // For the busiest stations the replay takes seconds, which it spends behind other requests.
  request.compute(() => PackingList(levels, days, dates, station.uploaded_through))
}

fn PackingList.new(
  levels: SortedTubes,
  days: [Day],
  dates: Dates,
  uploaded_through: Moment?,
) -> PackingList {
  // It says whether it lasts unless it has nothing to replay, or too much is missing.
  claim (result.lasts is not none)
    == (not days.is_empty()
      and dates.unfinished is some(first)
      and weekdays_in(first.day_number(), dates.today.day_number()) <= 10)

  // The coins that are listed were replayed, from the last upload's day to the next visit.
  claim if result.lasts is some(lasts) and dates.unfinished is some(first) {
    start = min(first.day_number(), dates.today.day_number())
    length = weekdays_in(start, dates.next_visit.day_number() + 1)
    planned = planner.plan(levels, days, length)
    lasts == replay.always_has_change(replay.topped_up(levels, planned.refill), days, length)
      and every i, tube in levels { result.refill.count(tube.denomination) == planned.refill[i] }
  }

  // Otherwise it fills every tube.
  claim if result.lasts is none {
    result.weekdays_replayed == 0
      and every tube in levels { result.refill.count(tube.denomination) == tube.room() }
  }

  claim result.tubes == levels

  (missing, ahead) = (dates.weekdays_missing(), dates.weekdays_ahead())
  (replayed, length) = if missing is some(count) and count <= max_weekdays_missing {
    (days, count + ahead)
  } else {
    (days[..0], ahead)
  }

  plan = planner.plan(levels, replayed, length)
  PackingList {
    refill: as_cash(levels, plan.refill),
    lasts: plan.lasts,
    weekdays_missing: missing,
    weekdays_ahead: ahead,
    weekdays_replayed: replayed.size,
    uploaded_through,
    tubes: levels,
  }
}

// The coins that a plan puts in each tube, and no others.
fn as_cash(levels: SortedTubes, refill: [Size]) -> Cash {
  require refill.size == levels.size
  claim every i, tube in levels { result.count(tube.denomination) == refill[i] }
  claim every d, _ in result.counts {
    any tube in levels { tube.denomination == d }
  }

  var cash = Cash.none()
  for i, tube in levels { cash.add(tube.denomination, refill[i]) }
  cash
}

fn check_next_visit(today: Date, next_visit: Date) {
  if not (0 <= time.days_between(today, next_visit) <= max_days_ahead) {
    fail error.with_field(
      error.bad_request("must be from today to {max_days_ahead} days ahead"),
      "next_visit",
    )
  }
}

// These are by the station's time zone. `unfinished` is none if it has never uploaded.
data Dates { unfinished: Date?, today: Date, next_visit: Date }
  where today.day_number() <= next_visit.day_number()

// They end yesterday, and one that's partly uploaded counts in full.
fn Dates.weekdays_missing(self) -> Size? {
  @unfinished.map(first => count_weekdays(first, time.days_between(first, @today)))
}

// Both days count in full, since either visit may be at any hour.
fn Dates.weekdays_ahead(self) -> Size {
  count_weekdays(@today, time.days_between(@today, @next_visit) + 1)
}

fn count_weekdays(first: Date, days: Int) -> Size {
  claim result == weekdays_in(first.day_number(), first.day_number() + days)

  var count: Size = 0
  for i in 0..days {
    if (first.weekday() - 1 + i) % 7 < 5 { count += 1 }
  }

  count
}

// Among the days from `start` up to but not including `end`. Day 0 was a Thursday.
spec fn weekdays_in(start: Int, end: Int) -> Int {
  range_list(start, end).count(day => (day + 3).floor_mod(7) < 5)
}
