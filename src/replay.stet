// Replays past customers against a station's tubes, to see who would go without change.
import time { Date }
import ./calendar { Kind }
import ./cash { Cash }
import ./change
import ./customers { Customer }
import ./history { History }
import ./tubes { Tube, topped_up, with_coins }

// Whether any of the coins that are there, with the customer's own, come to their exact change.
pub spec fn can_get_change(tubes: [Tube], customer: Customer) -> Bool {
  any picked: List<Int> {
    change.is_change(with_coins(tubes, customer.coins), picked, customer.change_due)
  }
}

// Returns whether the customer got exact change. One who can't gets their own money back.
fn serve(edit tubes: List<Tube>, customer: Customer) -> Bool {
  require customer.coins.size == tubes.size
  spec available = topped_up(old tubes, customer.coins)
  claim every picked: List<Int> {
    if change.is_change(available, picked, customer.change_due) { result }
  }

  claim if result {
    any picked: List<Int> {
      change.is_change(available, picked, customer.change_due)
        and tubes.size == available.size
        and every i, tube in tubes { tube.coins == available[i].coins - picked[i] }
    }
  }

  claim result == can_get_change(old tubes, customer)
  claim if not result { tubes == old tubes }
  claim tubes.size == (old tubes).size
  claim every i, tube in tubes {
    tube.denomination == (old tubes)[i].denomination and tube.capacity == (old tubes)[i].capacity
  }

  var after = topped_up(tubes, customer.coins)
  picked = change.make(after, customer.change_due) else return false
  for i in 0..after.size { _ = after[i].pay_out(picked[i]) }
  tubes = after
  true
}

// It's optional so that a recursive spec can call it, and is only none if `serve` panics.
fn served(tubes: [Tube], customer: Customer) -> List<Tube>? {
  var after = copy tubes
  _ = serve(edit after, customer)
  after
}

spec fn no_fuller(tubes: [Tube], start: [Tube]) -> [Tube] {
  range_list(0, tubes.size).map(i => tubes[i].with_at_most(coins_in(start, i)))
}

// A run starts from tubes that already have the coins that came in up to the last upload, and then
// plays those hours too. So what a tube has gained by then is taken out again.
fn drop_gains(edit tubes: List<Tube>, start: [Tube]) {
  require tubes.size == start.size
  claim tubes == no_fuller(old tubes, start)
  claim every i, tube in tubes { tube.coins == min((old tubes)[i].coins, start[i].coins) }

  for i in 0..tubes.size {
    _ = tubes[i].pay_out(max(tubes[i].coins - start[i].coins, 0))
  }
}

// A customer's place in a run.
spec data Turn { customer: Customer, is_after_upload: Bool }

spec fn has_passed_upload(turns: [Turn]) -> Bool {
  any turn in turns { turn.is_after_upload }
}

// What a customer finds, in a run that began with `start`, if the `earlier` ones have left `left`.
spec fn found_by(turn: Turn, earlier: [Turn], start: [Tube], left: [Tube]) -> [Tube] {
  if turn.is_after_upload and not has_passed_upload(earlier) {
    no_fuller(left, start)
  } else {
    left
  }
}

// The tubes once these customers have come, in order.
spec fn left_by(tubes: [Tube], turns: [Turn]) -> [Tube] {
  require tubes.size <= Size.max_items()
  claim result.size <= Size.max_items()

  last = turns.last() else return tubes
  earlier = turns[..turns.size - 1]
  before = found_by(last, earlier, tubes, left_by(tubes, earlier))
  served(before, last.customer) else before
}

// Whether there's a way to give a customer change, when they come after the `earlier` ones.
spec fn gets_change(tubes: [Tube], earlier: [Turn], turn: Turn) -> Bool {
  require tubes.size <= Size.max_items()

  can_get_change(found_by(turn, earlier, tubes, left_by(tubes, earlier)), turn.customer)
}

// How many of them find no way to be given change when their turn comes.
spec fn without_change(tubes: [Tube], turns: [Turn]) -> Int {
  require tubes.size <= Size.max_items()
  claim result >= 0 and (result == 0) == all_get_change(tubes, turns)

  last = turns.last() else return 0
  earlier = turns[..turns.size - 1]
  without_change(tubes, earlier) + if gets_change(tubes, earlier, last) { 0 } else { 1 }
}

// The customers of one run. Each date has the next past day of its kind, beginning `start` days
// after the oldest, and going round to the oldest after the newest.
spec fn run(history: History, start: Int, dates: [Date]) -> [Turn] {
  last = dates.last() else return []
  earlier = dates[..dates.size - 1]
  days = history.days(Kind.of(last))
  if start < 0 or days.is_empty() { return run(history, start, earlier) }
  day = days[(start + count_of(Kind.of(last), earlier)) % days.size]
  run(history, start, earlier) + turns_on(history, last, day)
}

spec fn turns_on(history: History, date: Date, day: [Customer]) -> [Turn] {
  day.map(customer => Turn { customer, is_after_upload: history.is_after_upload(date, customer) })
}

spec fn count_of(kind: Kind, dates: [Date]) -> Int { dates.count(date => Kind.of(date) == kind) }

spec fn all_get_change(tubes: [Tube], turns: [Turn]) -> Bool {
  require tubes.size <= Size.max_items()

  every i, turn in turns { gets_change(tubes, turns[..i], turn) }
}

// Whether these tubes have change for every customer of every run.
pub spec fn always_has_change(tubes: [Tube], history: History, dates: [Date]) -> Bool {
  require tubes.size <= Size.max_items()

  every start in 0..history.runs() { all_get_change(tubes, run(history, start, dates)) }
}

// Whether some run turns a customer away on that date, and none does on the dates before it.
pub spec fn first_runs_out_on(date: Date, tubes: [Tube], history: History, dates: [Date]) -> Bool {
  require tubes.size <= Size.max_items()

  any n in 0..dates.size {
    dates[n] == date
      and always_has_change(tubes, history, dates[..n])
      and not always_has_change(tubes, history, dates[..n + 1])
  }
}

// The fewest coins that `tubes[i]` has, at the start or after any of these customers.
spec fn lowest(tubes: [Tube], turns: [Turn], i: Int) -> Int {
  require tubes.size <= Size.max_items()
  claim every n in 0..=turns.size { result <= coins_in(left_by(tubes, turns[..n]), i) }
  claim any n in 0..=turns.size { result == coins_in(left_by(tubes, turns[..n]), i) }

  now = coins_in(left_by(tubes, turns), i)
  if turns.is_empty() { return now }
  min(lowest(tubes, turns[..turns.size - 1], i), now)
}

spec fn coins_in(tubes: [Tube], i: Int) -> Int { tubes.get(i)?.coins else 0 }

// How far below its reserve each tube is at its lowest, added up.
spec fn below_reserve(tubes: [Tube], reserve: Cash, turns: [Turn]) -> Int {
  require tubes.size <= Size.max_items()
  claim result >= 0 and (result == 0) == keeps_reserve(tubes, reserve, turns)

  range_list(0, tubes.size)
    .sum(i => max(reserve.count(tubes[i].denomination) - lowest(tubes, turns, i), 0))
}

spec fn keeps_reserve(tubes: [Tube], reserve: Cash, turns: [Turn]) -> Bool {
  require tubes.size <= Size.max_items()

  every i, tube in tubes {
    every n in 0..=turns.size {
      coins_in(left_by(tubes, turns[..n]), i) >= reserve.count(tube.denomination)
    }
  }
}

// Whether each tube has its reserve at the start of every run, and after each of its customers.
pub spec fn always_keeps_reserve(
  tubes: [Tube],
  reserve: Cash,
  history: History,
  dates: [Date],
) -> Bool {
  require tubes.size <= Size.max_items()

  every start in 0..history.runs() { keeps_reserve(tubes, reserve, run(history, start, dates)) }
}

// `turned_away` counts customers who got no change, and `shortfall` counts coins below the reserve.
// `days_lasted` counts the dates that were played before the first on which anyone got no change.
pub data Outcome { turned_away: Size, shortfall: Size, days_lasted: Size }

// Plays the dates once for each run, starting each kind one past day further on, and adds them up.
pub fn play(tubes: [Tube], reserve: Cash, history: History, dates: [Date]) -> Outcome {
  require history.can_play(dates)
  spec starts = range_list(0, history.runs())
  claim result.turned_away == starts.sum(start => without_change(tubes, run(history, start, dates)))
  claim result.shortfall
    == starts.sum(start => below_reserve(tubes, reserve, run(history, start, dates)))

  // Who gets change doesn't depend on the reserve, so it's never held back.
  claim (result.turned_away == 0) == always_has_change(tubes, history, dates)

  claim (result.shortfall == 0) == always_keeps_reserve(tubes, reserve, history, dates)
  claim (result.days_lasted == dates.size) == (result.turned_away == 0)
  claim result.days_lasted <= dates.size
  claim every n in 0..=dates.size {
    (n <= result.days_lasted) == always_has_change(tubes, history, dates[..n])
  }

  var total = Outcome { turned_away: 0, shortfall: 0, days_lasted: dates.size }
  for start in 0..history.runs() {
    outcome = play_run(tubes, reserve, history, start, dates)
    total.turned_away += outcome.turned_away
    total.shortfall += outcome.shortfall
    total.days_lasted = min(total.days_lasted, outcome.days_lasted)
  }

  total
}

fn play_run(tubes: [Tube], reserve: Cash, history: History, start: Size, dates: [Date]) -> Outcome {
  require history.can_play(dates)
  claim result.turned_away == without_change(tubes, run(history, start, dates))
  claim result.shortfall == below_reserve(tubes, reserve, run(history, start, dates))
  claim result.days_lasted <= dates.size
  claim every n in 0..=dates.size {
    (n <= result.days_lasted) == (without_change(tubes, run(history, start, dates[..n])) == 0)
  }

  // `next` has each kind's place in its own history.
  var running = copy tubes, fewest = tubes.map(tube => tube.coins), next = [start; 3]
  var turned_away: Size = 0, days_lasted: Size = 0, is_past_upload = false
  for played, date in dates {
    spec done = run(history, start, dates[..played])

    invariant running == left_by(tubes, done) and turned_away == without_change(tubes, done)
    invariant is_past_upload == has_passed_upload(done)
    invariant every i, count in fewest { count == lowest(tubes, done, i) }
    invariant every kind: Kind { next[Int(kind)] == start + count_of(kind, dates[..played]) }

    kind = Kind.of(date)
    days = history.days(kind)
    day = days[next[Int(kind)] % days.size]
    next[Int(kind)] += 1
    for at, customer in day {
      spec so_far = done + turns_on(history, date, day)[..at]

      invariant running == left_by(tubes, so_far) and turned_away == without_change(tubes, so_far)
      invariant is_past_upload == has_passed_upload(so_far)
      invariant every i, count in fewest { count == lowest(tubes, so_far, i) }

      // If none is later on the upload's own date, this is the first customer after that date's
      // end.
      if not is_past_upload and history.is_after_upload(date, customer) {
        drop_gains(edit running, tubes)
        is_past_upload = true
      }

      if not serve(edit running, customer) { turned_away += 1 }
      for i, tube in running { fewest[i] = min(fewest[i], tube.coins) }
    }

    if turned_away == 0 { days_lasted += 1 }
  }

  var shortfall: Size = 0
  for i, tube in tubes {
    shortfall += max(reserve.count(tube.denomination) - fewest[i], 0)
  }

  Outcome { turned_away, shortfall, days_lasted }
}
