// Replays past customers against a station's tubes, to see who would go without change. The terms
// that its claims use are defined in replay_spec.stet.
import time { Date }
import ./calendar { Kind }
import ./cash { Cash }
import ./change
import ./customers { Customer }
import ./history { History }
import ./tubes { Tube, topped_up, with_coins }

part replay_spec

// `turned_away` counts customers who got no change, and `shortfall` counts coins below the reserve.
// `days_lasted` counts the dates that were played before the first on which anyone got no change.
pub data Outcome { turned_away: Size, shortfall: Size, days_lasted: Size }

// Plays the dates once for each run, starting each kind one past day further on, and adds them up.
pub fn play(tubes: [Tube], reserve: Cash, history: History, dates: [Date]) -> Outcome {
  require history.can_play(dates)
  spec starts = range_list(0, history.runs())
  claim result.turned_away == starts.sum(start => without_change(tubes, run(history, start, dates)))
  claim result.shortfall
    == starts.sum(start => below_reserve(tubes, reserve, run(history, start, dates)))

  // Who gets change doesn't depend on the reserve, so it's never held back.
  claim (result.turned_away == 0) == always_has_change(tubes, history, dates)

  claim (result.shortfall == 0) == always_keeps_reserve(tubes, reserve, history, dates)
  claim (result.days_lasted == dates.size) == (result.turned_away == 0)
  claim result.days_lasted <= dates.size
  claim every n in 0..=dates.size {
    (n <= result.days_lasted) == always_has_change(tubes, history, dates[..n])
  }

  var total = Outcome { turned_away: 0, shortfall: 0, days_lasted: dates.size }
  for start in 0..history.runs() {
    outcome = play_run(tubes, reserve, history, start, dates)
    total.turned_away += outcome.turned_away
    total.shortfall += outcome.shortfall
    total.days_lasted = min(total.days_lasted, outcome.days_lasted)
  }

  total
}

fn play_run(tubes: [Tube], reserve: Cash, history: History, start: Size, dates: [Date]) -> Outcome {
  require history.can_play(dates)
  claim result.turned_away == without_change(tubes, run(history, start, dates))
  claim result.shortfall == below_reserve(tubes, reserve, run(history, start, dates))
  claim result.days_lasted <= dates.size
  claim every n in 0..=dates.size {
    (n <= result.days_lasted) == (without_change(tubes, run(history, start, dates[..n])) == 0)
  }

  // `next` has each kind's place in its own history.
  var running = copy tubes, fewest = tubes.map(tube => tube.coins), next = [start; Kind.all.size]
  var turned_away: Size = 0, days_lasted: Size = 0, is_past_upload = false
  for played, date in dates {
    spec done = run(history, start, dates[..played])

    invariant running == left_by(tubes, done) and turned_away == without_change(tubes, done)
    invariant is_past_upload == has_passed_upload(done)
    invariant every i, count in fewest { count == lowest(tubes, done, i) }
    invariant every kind: Kind { next[Int(kind)] == start + count_of(kind, dates[..played]) }

    kind = Kind.of(date)
    days = history.days(kind)
    day = days[next[Int(kind)] % days.size]
    next[Int(kind)] += 1
    for at, customer in day {
      spec so_far = done + turns_on(history, date, day)[..at]

      invariant running == left_by(tubes, so_far) and turned_away == without_change(tubes, so_far)
      invariant is_past_upload == has_passed_upload(so_far)
      invariant every i, count in fewest { count == lowest(tubes, so_far, i) }

      // If none is later on the upload's own date, this is the first customer after that date's
      // end.
      if not is_past_upload and history.is_after_upload(date, customer) {
        drop_gains(edit running, tubes)
        is_past_upload = true
      }

      if not serve(edit running, customer) { turned_away += 1 }
      for i, tube in running { fewest[i] = min(fewest[i], tube.coins) }
    }

    if turned_away == 0 { days_lasted += 1 }
  }

  var shortfall: Size = 0
  for i, tube in tubes {
    shortfall += max(reserve.count(tube.denomination) - fewest[i], 0)
  }

  Outcome { turned_away, shortfall, days_lasted }
}

// Returns whether the customer got exact change. One who can't gets their own money back.
fn serve(edit tubes: List<Tube>, customer: Customer) -> Bool {
  require customer.coins.size == tubes.size
  spec available = topped_up(old tubes, customer.coins)
  claim every picked: List<Int> {
    if change.is_change(available, picked, customer.change_due) { result }
  }

  claim if result {
    any picked: List<Int> {
      change.is_change(available, picked, customer.change_due)
        and tubes.size == available.size
        and every i, tube in tubes { tube.coins == available[i].coins - picked[i] }
    }
  }

  claim result == can_get_change(old tubes, customer)
  claim if not result { tubes == old tubes }
  claim tubes.size == (old tubes).size
  claim every i, tube in tubes {
    tube.denomination == (old tubes)[i].denomination and tube.capacity == (old tubes)[i].capacity
  }

  var after = topped_up(tubes, customer.coins)
  picked = change.make(after, customer.change_due) else return false
  for i in 0..after.size { _ = after[i].pay_out(picked[i]) }
  tubes = after
  true
}

// A run starts from tubes that already have the coins that came in up to the last upload, and then
// plays those hours too. So what a tube has gained by then is taken out again.
fn drop_gains(edit tubes: List<Tube>, start: [Tube]) {
  require tubes.size == start.size
  claim tubes == no_fuller(old tubes, start)
  claim every i, tube in tubes { tube.coins == min((old tubes)[i].coins, start[i].coins) }

  for i in 0..tubes.size {
    _ = tubes[i].pay_out(max(tubes[i].coins - start[i].coins, 0))
  }
}
