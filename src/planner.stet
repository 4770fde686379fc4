// Chooses a refill, by replaying past days against each candidate, and packs it in whole rolls.
import time { Date }
import ./cash { Cash }
import ./history { History }
import ./replay { Outcome }
import ./rolls
import ./tubes { Tube, topped_up }

// `refill` has a count for each tube. `lasts` says whether every replayed customer got change. It
// and the rest are none if nothing was replayed.
pub data Plan { refill: List<Size>, lasts: Bool?, keeps_reserve: Bool?, runs_out_on: Date? }

pub spec fn fits(tubes: [Tube], refill: [Size]) -> Bool {
  refill.size == tubes.size and every i, tube in tubes { tube.coins + refill[i] <= tube.capacity }
}

// Returns the chosen refill in whole rolls. With too little history to go by, it fills every tube.
pub fn plan(
  tubes: [Tube],
  reserve: Cash,
  roll_sizes: Cash,
  history: History,
  dates: [Date],
) -> Plan {
  spec refilled = topped_up(tubes, result.refill)
  claim fits(tubes, result.refill)
  claim (result.lasts is not none) == history.can_play(dates)
  claim (result.keeps_reserve is not none) == history.can_play(dates)
  claim if result.lasts is none {
    every i, tube in tubes { result.refill[i] == tube.room() }
  }

  // It's said to last exactly when every replayed customer gets the change that they're owed.
  claim if result.lasts is some(lasts) {
    lasts == replay.always_has_change(refilled, history, dates)
  }

  claim if result.keeps_reserve is some(keeps) {
    keeps == replay.always_keeps_reserve(refilled, reserve, history, dates)
  }

  claim (result.runs_out_on is not none) == (result.lasts == false)
  claim if result.runs_out_on is some(date) {
    replay.first_runs_out_on(date, refilled, history, dates)
  }

  // Roll sizes play no part in the choice, and without any, that's what is listed.
  claim if history.can_play(dates) {
    chosen = choose(tubes, reserve, history, dates).refill
    result.refill == rolls.round_up(tubes, chosen, roll_sizes)
      and (if roll_sizes.counts.is_empty() { result.refill == chosen })
  }

  if not history.can_play(dates) { return without_replay(tubes) }

  chosen = choose(tubes, reserve, history, dates)
  rounded = rolls.round_up(tubes, chosen.refill, roll_sizes)
  if rounded == chosen.refill { return chosen.to_plan(dates) }

  // More coins can do worse, since they change which ones each customer is given.
  try_refill(tubes, rounded, reserve, history, dates).to_plan(dates)
}

// Returns a small refill that does at least as well as filling every tube. A fuller tube would only
// overflow sooner.
fn choose(tubes: [Tube], reserve: Cash, history: History, dates: [Date]) -> Candidate {
  require history.can_play(dates)
  claim fits(tubes, result.refill)
  claim result.outcome == replay.play(topped_up(tubes, result.refill), reserve, history, dates)

  // It's never worse than filling every tube, or than leaving the station alone.
  claim {
    when_full = replay.play(topped_up(tubes, to_the_brim(tubes)), reserve, history, dates)
    untouched = replay.play(topped_up(tubes, nothing(tubes)), reserve, history, dates)
    is_no_worse(result.outcome, when_full) and is_no_worse(result.outcome, untouched)
  }

  untouched = try_refill(tubes, nothing(tubes), reserve, history, dates)
  var best = try_refill(tubes, to_the_brim(tubes), reserve, history, dates)
  if is_no_worse(untouched.outcome, best.outcome) { return untouched }

  // The smallest coins are cut first, while the larger tubes are still full. The other way round,
  // handfuls of small coins would stand in for the large ones.
  spec when_full = best.outcome
  for i in 0..tubes.size {
    // A cut is only kept if it's no worse, so the best is always as good as full tubes.
    invariant is_no_worse(best.outcome, when_full)
    invariant best.outcome == replay.play(topped_up(tubes, best.refill), reserve, history, dates)

    var too_few = -1
    while best.refill[i] - too_few > 1 {
      var refill = copy best.refill
      refill[i] = (too_few + refill[i]) / 2
      candidate = try_refill(tubes, refill, reserve, history, dates)
      if is_no_worse(candidate.outcome, best.outcome) {
        best = candidate
      } else {
        too_few = refill[i]
      }
    }
  }

  best
}

// Fills every tube, which leaves no room to round up, and promises nothing.
pub fn without_replay(tubes: [Tube]) -> Plan {
  claim every i, tube in tubes { result.refill[i] == tube.room() }

  Plan { refill: to_the_brim(tubes), lasts: none, keeps_reserve: none, runs_out_on: none }
}

fn is_no_worse(one: Outcome, other: Outcome) -> Bool {
  // No amount of reserve is worth turning a customer away for.
  claim result
    == if one.turned_away == other.turned_away {
      one.shortfall <= other.shortfall
    } else {
      one.turned_away < other.turned_away
    }

  (one.turned_away, one.shortfall) <= (other.turned_away, other.shortfall)
}

type Candidate { refill: List<Size>, outcome: Outcome }

fn try_refill(
  tubes: [Tube],
  refill: [Size],
  reserve: Cash,
  history: History,
  dates: [Date],
) -> Candidate {
  Candidate {
    refill: copy refill,
    outcome: replay.play(topped_up(tubes, refill), reserve, history, dates),
  }
}

fn Candidate.to_plan(self, dates: [Date]) -> Plan {
  Plan {
    refill: @refill,
    lasts: @outcome.turned_away == 0,
    keeps_reserve: @outcome.shortfall == 0,
    runs_out_on: dates.get(@outcome.days_lasted),
  }
}

fn nothing(tubes: [Tube]) -> List<Size> {
  claim result.size == tubes.size and every count in result { count == 0 }

  List.filled(tubes.size, 0)
}

fn to_the_brim(tubes: [Tube]) -> List<Size> {
  claim result.size == tubes.size
  claim every i, tube in tubes { tube.coins + result[i] == tube.capacity }

  tubes.map(tube => tube.room())
}
