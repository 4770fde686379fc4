// Chooses a refill, by replaying past days against each candidate.
import time { Date }
import ./replay { History, topped_up, turned_away }
import ./tubes { Tube }

// `refill` has a count for each tube. `lasts` says whether every replayed customer got change, and
// is none if nothing was replayed.
pub data Plan { refill: List<Size>, lasts: Bool? }

pub spec fn fits(tubes: [Tube], refill: [Size]) -> Bool {
  refill.size == tubes.size and every i, tube in tubes { tube.coins + refill[i] <= tube.capacity }
}

// Returns a small refill that does at least as well as filling every tube. A fuller tube would only
// overflow sooner. With too little history to go by, it fills them all.
pub fn plan(tubes: [Tube], history: History, dates: [Date]) -> Plan {
  claim fits(tubes, result.refill)
  claim (result.lasts is not none) == history.can_play(dates)

  // It's said to last exactly when every replayed customer gets the change that they're owed.
  claim if result.lasts is some(lasts) {
    lasts == replay.always_has_change(topped_up(tubes, result.refill), history, dates)
  }

  // It's never worse than filling every tube, or than leaving the station alone.
  claim if history.can_play(dates) {
    failures = turned_away(topped_up(tubes, result.refill), history, dates)
    failures <= turned_away(topped_up(tubes, to_the_brim(tubes)), history, dates)
      and failures <= turned_away(topped_up(tubes, nothing(tubes)), history, dates)
  }

  if not history.can_play(dates) { return without_replay(tubes) }

  untouched = try_refill(tubes, nothing(tubes), history, dates)
  var best = try_refill(tubes, to_the_brim(tubes), history, dates)
  if untouched.failures <= best.failures {
    return Plan { refill: untouched.refill, lasts: untouched.failures == 0 }
  }

  // The smallest coins are cut first, while the larger tubes are still full. The other way round,
  // handfuls of small coins would stand in for the large ones.
  spec when_full = best.failures
  for i in 0..tubes.size {
    invariant best.failures <= when_full

    var too_few = -1
    while best.refill[i] - too_few > 1 {
      var refill = copy best.refill
      refill[i] = (too_few + refill[i]) / 2
      candidate = try_refill(tubes, refill, history, dates)
      if candidate.failures <= best.failures { best = candidate } else { too_few = refill[i] }
    }
  }

  Plan { refill: best.refill, lasts: best.failures == 0 }
}

// Fills every tube, and promises nothing.
pub fn without_replay(tubes: [Tube]) -> Plan { Plan { refill: to_the_brim(tubes), lasts: none } }

type Candidate { refill: List<Size>, failures: Size }

fn try_refill(tubes: [Tube], refill: [Size], history: History, dates: [Date]) -> Candidate {
  Candidate { refill: copy refill, failures: turned_away(topped_up(tubes, refill), history, dates) }
}

fn nothing(tubes: [Tube]) -> List<Size> {
  claim result.size == tubes.size and every count in result { count == 0 }

  List.filled(tubes.size, 0)
}

fn to_the_brim(tubes: [Tube]) -> List<Size> {
  claim result.size == tubes.size
  claim every i, tube in tubes { tube.coins + result[i] == tube.capacity }

  tubes.map(tube => tube.room())
}
