// Tells a collector which coins to take to a station today.
import error
import json { Json }
import time { Date }
import server/db
import server/http
import server/verbs { Verbs }
import ./access { Person }
import ./calendar { Dates, Kind }
import ./cash { Cash }
import ./history { History }
import ./ledger
import ./planner
import ./planning { Settings }
import ./replay
import ./stations
import ./tubes { SortedTubes, Tube, topped_up }
import ./unservable { without_unservable }

pub fn add_routes(edit router: http.Router<Text>) {
  router.read("GET /stations/:id/packing-list", show_packing_list)
}

// The replay's work grows with this.
const max_days_ahead = 31

// After more than this, the books say too little about what's in the tubes.
const max_weekdays_missing = 10

data Wanted is http.Query { next_visit: Date }

// This has no count of customers, since a collector could work out the takings from one.
type PackingList {
  refill: Cash,
  lasts: Bool?,
  keeps_reserve: Bool?,
  runs_out_on: Date?,
  weekdays_missing: Int?,
  weekdays_ahead: Int,
  weekdays_replayed: Int,
  weekend_days_replayed: Int,
  uploaded_through: Moment?,
  tubes: List<Tube>,
}
  // Each coin on the list has a tube, with room for it.
  // allow(slow-guard): a list is only ever written, and has at most 8 tubes.
  claim every d, count in @refill.counts {
    any tube in @tubes {
      tube.denomination == d and tube.coins + count <= tube.capacity
    }
  }

PackingList is Json { writes_null = true }

fn show_packing_list(_: Person, request: http.Request, id: Int, wanted: Wanted) -> PackingList {
  (station, settings, levels, past) = db.snapshot(tx => {
    found = stations.find(edit tx, id)
    chosen = planning.find(edit tx, id)
    current = ledger.levels(edit tx, found)
    recent = history.load(edit tx, found, chosen, current)
    (found, chosen, current, recent)
  })

  today = station.zone().to_local(Clock.now()).date
  check_next_visit(today, wanted.next_visit)
  dates = Dates { unfinished: station.unfinished_day(), today, next_visit: wanted.next_visit }

  // For the busiest stations the replay takes seconds, which it spends behind other requests.
  request.compute(() => PackingList(levels, settings, past, dates, station.uploaded_through))
}

fn PackingList.new(
  levels: SortedTubes,
  settings: Settings,
  past: History,
  dates: Dates,
  uploaded_through: Moment?,
) -> PackingList {
  // It says whether it lasts unless it lacks days to replay, or too much is missing.
  claim (result.lasts is not none)
    == (not past.weekdays.is_empty()
      and dates_to_play(dates, settings) is some(played)
      and every date in played { not past.days(Kind.of(date)).is_empty() })

  // The coins that are listed were replayed, on each of those dates.
  claim if result.lasts is some(lasts) and dates_to_play(dates, settings) is some(played) {
    replayed = without_unservable(past, levels)
    planned = planner.plan(levels, settings.reserve, settings.roll_sizes, replayed, played)
    refilled = topped_up(levels, planned.refill)
    lasts == replay.always_has_change(refilled, replayed, played)
      and result.keeps_reserve
        == replay.always_keeps_reserve(refilled, settings.reserve, replayed, played)
      and (if result.runs_out_on is some(date) {
        replay.first_runs_out_on(date, refilled, replayed, played)
      })
      and every i, tube in levels { result.refill.count(tube.denomination) == planned.refill[i] }
  }

  // Otherwise it fills every tube.
  claim if result.lasts is none {
    result.keeps_reserve is none
      and result.weekdays_replayed == 0
      and result.weekend_days_replayed == 0
      and every tube in levels { result.refill.count(tube.denomination) == tube.room() }
  }

  claim (result.runs_out_on is not none) == (result.lasts == false)
  claim result.tubes == levels

  servable = without_unservable(past, levels)
  plan = match dates_to_play(dates, settings) {
    some(played) => planner.plan(levels, settings.reserve, settings.roll_sizes, servable, played)
    none => planner.without_replay(levels)
  }

  was_replayed = plan.lasts is not none
  PackingList {
    refill: as_cash(levels, plan.refill),
    lasts: plan.lasts,
    keeps_reserve: plan.keeps_reserve,
    runs_out_on: plan.runs_out_on,
    weekdays_missing: dates.weekdays_missing(),
    weekdays_ahead: dates.weekdays_ahead(),
    weekdays_replayed: if was_replayed { past.weekdays.size } else { 0 },
    weekend_days_replayed: if was_replayed { past.saturdays.size + past.sundays.size } else { 0 },
    uploaded_through,
    tubes: levels,
  }
}

// The coins that a plan puts in each tube, and no others.
fn as_cash(levels: SortedTubes, refill: [Size]) -> Cash {
  require refill.size == levels.size
  claim every i, tube in levels { result.count(tube.denomination) == refill[i] }
  claim every d, count in result.counts {
    any i, tube in levels { tube.denomination == d and count == refill[i] }
  }

  var cash = Cash.none()
  for i, tube in levels { cash.add(tube.denomination, refill[i]) }
  cash
}

fn check_next_visit(today: Date, next_visit: Date) {
  if not (0 <= time.days_between(today, next_visit) <= max_days_ahead) {
    fail error.with_field(
      error.bad_request("must be from today to {max_days_ahead} days ahead"),
      "next_visit",
    )
  }
}

// The dates that a run plays, in order. It's none if too little has been uploaded for a replay.
fn dates_to_play(dates: Dates, settings: Settings) -> List<Date>? {
  claim (result is not none)
    == (dates.unfinished is some(first)
      and calendar.weekdays_in(first.day_number(), dates.today.day_number()) <= 10)

  // They reach from the last upload's day to the next visit, and skip only what's switched off.
  claim if result is some(played) and dates.unfinished is some(first) {
    start = min(first.day_number(), dates.today.day_number())
    every date: Date {
      played.has(date)
        == (start <= date.day_number() <= dates.next_visit.day_number()
          and (settings.saturdays or date.weekday() != 6)
          and (settings.sundays or date.weekday() != 7))
    }
  }

  claim if result is some(played) {
    every i in 1..played.size { played[i - 1].day_number() < played[i].day_number() }
  }

  (unfinished, missing) = (try dates.unfinished, try dates.weekdays_missing())
  if missing > max_weekdays_missing { return none }
  min(unfinished, dates.today)
    .through(dates.next_visit)
    .filter(date => settings.plays(Kind.of(date)))
}
