import ./calendar { march, weekdays }
import ./replay { Customer, Day }
import ./tubes { holding }

// Someone who pays with a note, at a station with tubes for 10s, 20s and 50s.
fn owed(change_due: Size) -> Customer { Customer { coins: [0, 0, 0], change_due } }

fn with_levels(tens: Int, twenties: Int, fifties: Int) -> List<Tube> {
  holding([(10, tens), (20, twenties), (50, fifties)], capacity: 20)
}

fn plan_weekdays(tubes: [Tube], days: [Day], days_ahead: Size) -> Plan {
  plan(tubes, History { weekdays: days }, weekdays(days_ahead))
}

test "it packs the coin that runs out, and not the one that overflows" {
  day: Day = [Customer { coins: [0, 0, 3], change_due: 20 }, owed(70)]
  expect plan_weekdays(with_levels(0, 1, 5), [day], 5) == Plan { refill: [0, 9, 0], lasts: true }
}

test "it allows for the worst run of days" {
  (quiet, busy): (Day, Day) = ([owed(10)], [owed(10), owed(10), owed(10)])
  expect plan_weekdays(with_levels(0, 0, 0), [busy, quiet, quiet, busy], 2).refill == [6, 0, 0]
}

test "it uses smaller coins when the large tube can't hold enough" {
  expect plan_weekdays(with_levels(0, 0, 0), [[owed(100)]], 12)
    == Plan { refill: [0, 10, 20], lasts: true }
}

test "it packs nothing for a station that will last anyway" {
  expect plan_weekdays(with_levels(5, 0, 0), [[owed(10)]], 5)
    == Plan { refill: [0, 0, 0], lasts: true }
}

test "it says when no refill lasts, and packs what helps" {
  expect plan_weekdays(with_levels(5, 0, 0), [[owed(10)]], 21)
    == Plan { refill: [15, 0, 0], lasts: false }
}

test "with no history it fills every tube, and promises nothing" {
  expect plan_weekdays(with_levels(5, 20, 0), [], 5) == Plan { refill: [15, 0, 20], lasts: none }
}

test "it needs weekdays, and a history for each kind of date that it plays" {
  (empty, days): (List<Tube>, List<Day>) = (with_levels(0, 0, 0), [[owed(10)]])
  no_sundays = History { weekdays: days, saturdays: days }
  expect plan(empty, no_sundays, [march(6)]).refill == [1, 0, 0]
  expect plan(empty, no_sundays, [march(6), march(7)]) == without_replay(empty)
  expect plan(empty, History { saturdays: days }, [march(6)]) == without_replay(empty)
}
