import ./calendar { march, weekdays }
import ./customers { Customer }
import ./history { Day }
import ./tubes { holding }

// Someone who pays with a note, at a station with tubes for 10s, 20s and 50s.
fn owed(change_due: Size) -> Customer { Customer { coins: [0, 0, 0], change_due } }

fn with_levels(tens: Int, twenties: Int, fifties: Int) -> List<Tube> {
  holding([(10, tens), (20, twenties), (50, fifties)], capacity: 20)
}

// The refill for a station with no reserve, and whether it lasts.
fn plan_weekdays(tubes: [Tube], days: [Day], days_ahead: Size) -> (List<Size>, Bool?) {
  planned = plan(tubes, Cash.none(), Cash.none(), History { weekdays: days }, weekdays(days_ahead))
  (planned.refill, planned.lasts)
}

test "it packs the coin that runs out, and not the one that overflows" {
  day: Day = [Customer { coins: [0, 0, 3], change_due: 20 }, owed(70)]
  expect plan_weekdays(with_levels(0, 1, 5), [day], 5) == ([0, 9, 0], true)
}

test "it allows for the worst run of days" {
  (quiet, busy): (Day, Day) = ([owed(10)], [owed(10), owed(10), owed(10)])
  expect plan_weekdays(with_levels(0, 0, 0), [busy, quiet, quiet, busy], 2) == ([6, 0, 0], true)
}

test "it uses smaller coins when the large tube can't hold enough" {
  expect plan_weekdays(with_levels(0, 0, 0), [[owed(100)]], 12) == ([0, 10, 20], true)
}

test "it packs nothing for a station that will last anyway" {
  expect plan_weekdays(with_levels(5, 0, 0), [[owed(10)]], 5) == ([0, 0, 0], true)
}

test "it says when no refill lasts, and packs what helps" {
  expect plan_weekdays(with_levels(5, 0, 0), [[owed(10)]], 21) == ([15, 0, 0], false)
}

test "with no history it fills every tube, and promises nothing" {
  expect plan_weekdays(with_levels(5, 20, 0), [], 5) == ([15, 0, 20], none)
}

test "it needs weekdays, and a history for each kind of date that it plays" {
  (empty, days): (List<Tube>, List<Day>) = (with_levels(0, 0, 0), [[owed(10)]])
  no_sundays = History { weekdays: days, saturdays: days }
  expect plan(empty, Cash.none(), Cash.none(), no_sundays, [march(6)]).refill == [1, 0, 0]
  expect plan(empty, Cash.none(), Cash.none(), no_sundays, [march(6), march(7)])
    == without_replay(empty)
  expect plan(empty, Cash.none(), Cash.none(), History { saturdays: days }, [march(6)])
    == without_replay(empty)
}

test "it gets as near to the reserve as it can, and packs nothing else" {
  (reserve, history) = (cash.of(`{"10":8}`), History { weekdays: [[owed(10)]] })
  for (days_ahead, tens, keeps) in [(0, 8, true), (5, 13, true), (12, 20, true), (13, 20, false)] {
    planned = plan(with_levels(0, 0, 0), reserve, Cash.none(), history, weekdays(days_ahead))
    expect planned.refill == [tens, 0, 0]
      and planned.lasts == true
      and planned.keeps_reserve == keeps
  }
}

// With a 50 in its tube, the first customer takes the only 10 as well, which the second one needs.
test "it gives up the reserve where that would turn a customer away" {
  now = holding([(10, 1)], capacity: 1) + holding([(20, 3), (50, 0)], capacity: 3)
  planned = plan(
    now,
    cash.of(`{"50":1}`),
    Cash.none(),
    History { weekdays: [[owed(60), owed(10)]] },
    weekdays(1),
  )
  expect planned.refill == [0, 0, 0] and planned.lasts == true and planned.keeps_reserve == false
}

// With a second 50, the customer who's owed 60 takes the only 10, which the last one needs.
test "its verdicts are about the rounded coins, even if those do worse" {
  now = holding([(10, 1)], capacity: 1) + holding([(20, 3), (50, 0)], capacity: 3)
  history = History { weekdays: [[owed(50), owed(60), owed(10)]] }
  expect plan(now, Cash.none(), Cash.none(), history, [march(1)])
    == Plan { refill: [0, 0, 1], lasts: true, keeps_reserve: true, runs_out_on: none }
  expect plan(now, Cash.none(), cash.of(`{"50":2}`), history, [march(1)])
    == Plan { refill: [0, 0, 2], lasts: false, keeps_reserve: true, runs_out_on: march(1) }
}

// With a second 50, the customer who's owed 60 takes the 10 that's in reserve.
test "rounding can cost a list its reserve" {
  now = holding([(10, 1)], capacity: 1) + holding([(20, 3), (50, 0)], capacity: 3)
  (reserve, history) = (cash.of(`{"10":1}`), History { weekdays: [[owed(50), owed(60)]] })
  expect plan(now, reserve, Cash.none(), history, [march(1)])
    == Plan { refill: [0, 0, 1], lasts: true, keeps_reserve: true, runs_out_on: none }
  expect plan(now, reserve, cash.of(`{"50":2}`), history, [march(1)])
    == Plan { refill: [0, 0, 2], lasts: true, keeps_reserve: false, runs_out_on: none }
}
