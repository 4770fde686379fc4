// Chooses a refill, by replaying past days against each candidate.
import ./replay { Day, topped_up, turned_away }
import ./tubes { Tube }

// `refill` has a count for each tube. `lasts` says whether every replayed customer got change, and
// is none if there were no days to replay.
pub data Plan { refill: List<Size>, lasts: Bool? }

pub spec fn fits(tubes: [Tube], refill: [Size]) -> Bool {
  refill.size == tubes.size and every i, tube in tubes { tube.coins + refill[i] <= tube.capacity }
}

// Returns a small refill that does at least as well as filling every tube. A fuller tube would only
// overflow sooner. With no history to go by, it fills them all.
pub fn plan(tubes: [Tube], history: [Day], days_ahead: Size) -> Plan {
  spec failures = turned_away(topped_up(tubes, result.refill), history, days_ahead)
  claim fits(tubes, result.refill)
  claim result.lasts == if history.is_empty() { none } else { some(failures == 0) }
  claim failures <= turned_away(topped_up(tubes, to_the_brim(tubes)), history, days_ahead)

  // It's said to last exactly when every replayed customer gets the change that they're owed.
  claim if result.lasts is some(lasts) {
    lasts == replay.always_has_change(topped_up(tubes, result.refill), history, days_ahead)
  }

  // A refill never makes things worse than leaving the station alone.
  claim failures <= turned_away(topped_up(tubes, nothing(tubes)), history, days_ahead)

  if history.is_empty() { return Plan { refill: to_the_brim(tubes), lasts: none } }

  untouched = try_refill(tubes, nothing(tubes), history, days_ahead)
  var best = try_refill(tubes, to_the_brim(tubes), history, days_ahead)
  if untouched.failures <= best.failures {
    return Plan { refill: untouched.refill, lasts: untouched.failures == 0 }
  }

  // The smallest coins are cut first, while the larger tubes are still full. The other way round,
  // handfuls of small coins would stand in for the large ones.
  spec when_full = best.failures
  for i in 0..tubes.size {
    invariant best.failures <= when_full

    var too_few = -1
    while best.refill[i] - too_few > 1 {
      var refill = copy best.refill
      refill[i] = (too_few + refill[i]) / 2
      candidate = try_refill(tubes, refill, history, days_ahead)
      if candidate.failures <= best.failures { best = candidate } else { too_few = refill[i] }
    }
  }

  Plan { refill: best.refill, lasts: best.failures == 0 }
}

type Candidate { refill: List<Size>, failures: Size }

fn try_refill(tubes: [Tube], refill: [Size], history: [Day], days_ahead: Size) -> Candidate {
  Candidate {
    refill: copy refill,
    failures: turned_away(topped_up(tubes, refill), history, days_ahead),
  }
}

fn nothing(tubes: [Tube]) -> List<Size> {
  claim result.size == tubes.size and every count in result { count == 0 }

  List.filled(tubes.size, 0)
}

fn to_the_brim(tubes: [Tube]) -> List<Size> {
  claim result.size == tubes.size
  claim every i, tube in tubes { tube.coins + result[i] == tube.capacity }

  tubes.map(tube => tube.room())
}
