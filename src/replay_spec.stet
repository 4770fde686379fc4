// Says what a replay should find, for the claims in replay.stet and its callers. The server never
// runs any of this. Keep it apart from the code that it checks, however alike they look.
part of replay

// ## Who comes in a run

// A customer's place in a run.
spec data Turn { customer: Customer, is_after_upload: Bool }

spec fn has_passed_upload(turns: [Turn]) -> Bool {
  any turn in turns { turn.is_after_upload }
}

// The customers of one run. Each date has the next past day of its kind, beginning `start` days
// after the oldest, and going round to the oldest after the newest.
spec fn run(history: History, start: Int, dates: [Date]) -> [Turn] {
  last = dates.last() else return []
  earlier = dates[..dates.size - 1]
  days = history.days(Kind.of(last))
  if start < 0 or days.is_empty() { return run(history, start, earlier) }
  day = days[(start + count_of(Kind.of(last), earlier)) % days.size]
  run(history, start, earlier) + turns_on(history, last, day)
}

spec fn turns_on(history: History, date: Date, day: [Customer]) -> [Turn] {
  day.map(customer => Turn { customer, is_after_upload: history.is_after_upload(date, customer) })
}

spec fn count_of(kind: Kind, dates: [Date]) -> Int { dates.count(date => Kind.of(date) == kind) }

// ## What they leave in the tubes

spec fn coins_in(tubes: [Tube], i: Int) -> Int { tubes.get(i)?.coins else 0 }

spec fn no_fuller(tubes: [Tube], start: [Tube]) -> [Tube] {
  range_list(0, tubes.size).map(i => tubes[i].with_at_most(coins_in(start, i)))
}

// It's optional so that a recursive spec can call it, and is only none if `serve` panics.
fn served(tubes: [Tube], customer: Customer) -> List<Tube>? {
  var after = copy tubes
  _ = serve(edit after, customer)
  after
}

// What a customer finds, in a run that began with `start`, if the `earlier` ones have left `left`.
spec fn found_by(turn: Turn, earlier: [Turn], start: [Tube], left: [Tube]) -> [Tube] {
  if turn.is_after_upload and not has_passed_upload(earlier) {
    no_fuller(left, start)
  } else {
    left
  }
}

// The tubes once these customers have come, in order.
spec fn left_by(tubes: [Tube], turns: [Turn]) -> [Tube] {
  require tubes.size <= Size.max_items()
  claim result.size <= Size.max_items()

  last = turns.last() else return tubes
  earlier = turns[..turns.size - 1]
  before = found_by(last, earlier, tubes, left_by(tubes, earlier))
  served(before, last.customer) else before
}

// ## Who gets change

// Whether any of the coins that are there, with the customer's own, come to their exact change.
pub spec fn can_get_change(tubes: [Tube], customer: Customer) -> Bool {
  any picked: List<Int> {
    change.is_change(with_coins(tubes, customer.coins), picked, customer.change_due)
  }
}

// Whether there's a way to give a customer change, when they come after the `earlier` ones.
spec fn gets_change(tubes: [Tube], earlier: [Turn], turn: Turn) -> Bool {
  require tubes.size <= Size.max_items()

  can_get_change(found_by(turn, earlier, tubes, left_by(tubes, earlier)), turn.customer)
}

spec fn all_get_change(tubes: [Tube], turns: [Turn]) -> Bool {
  require tubes.size <= Size.max_items()

  every i, turn in turns { gets_change(tubes, turns[..i], turn) }
}

// How many of them find no way to be given change when their turn comes.
spec fn without_change(tubes: [Tube], turns: [Turn]) -> Int {
  require tubes.size <= Size.max_items()
  claim result >= 0 and (result == 0) == all_get_change(tubes, turns)

  last = turns.last() else return 0
  earlier = turns[..turns.size - 1]
  without_change(tubes, earlier) + if gets_change(tubes, earlier, last) { 0 } else { 1 }
}

// Whether these tubes have change for every customer of every run.
pub spec fn always_has_change(tubes: [Tube], history: History, dates: [Date]) -> Bool {
  require tubes.size <= Size.max_items()

  every start in 0..history.runs() { all_get_change(tubes, run(history, start, dates)) }
}

// Whether some run turns a customer away on that date, and none does on the dates before it.
pub spec fn first_runs_out_on(date: Date, tubes: [Tube], history: History, dates: [Date]) -> Bool {
  require tubes.size <= Size.max_items()

  any n in 0..dates.size {
    dates[n] == date
      and always_has_change(tubes, history, dates[..n])
      and not always_has_change(tubes, history, dates[..n + 1])
  }
}

// ## The reserve

// The fewest coins that `tubes[i]` has, at the start or after any of these customers.
spec fn lowest(tubes: [Tube], turns: [Turn], i: Int) -> Int {
  require tubes.size <= Size.max_items()
  claim every n in 0..=turns.size { result <= coins_in(left_by(tubes, turns[..n]), i) }
  claim any n in 0..=turns.size { result == coins_in(left_by(tubes, turns[..n]), i) }

  now = coins_in(left_by(tubes, turns), i)
  if turns.is_empty() { return now }
  min(lowest(tubes, turns[..turns.size - 1], i), now)
}

// How far below its reserve each tube is at its lowest, added up.
spec fn below_reserve(tubes: [Tube], reserve: Cash, turns: [Turn]) -> Int {
  require tubes.size <= Size.max_items()
  claim result >= 0 and (result == 0) == keeps_reserve(tubes, reserve, turns)

  range_list(0, tubes.size)
    .sum(i => max(reserve.count(tubes[i].denomination) - lowest(tubes, turns, i), 0))
}

spec fn keeps_reserve(tubes: [Tube], reserve: Cash, turns: [Turn]) -> Bool {
  require tubes.size <= Size.max_items()

  every i, tube in tubes {
    every n in 0..=turns.size {
      coins_in(left_by(tubes, turns[..n]), i) >= reserve.count(tube.denomination)
    }
  }
}

// Whether each tube has its reserve at the start of every run, and after each of its customers.
pub spec fn always_keeps_reserve(
  tubes: [Tube],
  reserve: Cash,
  history: History,
  dates: [Date],
) -> Bool {
  require tubes.size <= Size.max_items()

  every start in 0..history.runs() { keeps_reserve(tubes, reserve, run(history, start, dates)) }
}
