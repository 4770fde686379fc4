import ./calendar { WallTime, march, weekdays }
import ./cash
import ./customers { paying }
import ./history { Day }
import ./tubes { holding }

test "a customer's coins go in the tubes, and can be part of their change" {
  var running = holding([(20, 2), (50, 1)])
  expect serve(edit running, paying(`{"20":1,"200":1}`, 160))
  expect running == holding([(20, 0), (50, 1)])
}

test "a coin that overflows can't be given as change" {
  var running = holding([(20, 2), (50, 1)], capacity: 2)
  expect not serve(edit running, paying(`{"20":1,"200":1}`, 160))
  expect running == holding([(20, 2), (50, 1)], capacity: 2)
}

fn turned_away(tubes: [Tube], history: History, dates: [Date]) -> Size {
  play(tubes, Cash.none(), history, dates).turned_away
}

test "each past day starts a run, which goes round to the first day" {
  (brings, needs) = (paying(`{"50":1}`, 50), paying(`{"200":1}`, 150))
  empty = holding([(20, 0), (50, 0)])
  history = History { weekdays: [[brings], [needs, needs]] }
  expect turned_away(empty, history, weekdays(1)) == 0 + 2
  expect turned_away(empty, history, weekdays(2)) == 1 + 2
  expect turned_away(empty, history, weekdays(3)) == 1 + 3
  expect not History {}.can_play(weekdays(3))
}

// Days on which that many customers each need a 50.
fn needing(counts: [Size]) -> List<Day> {
  counts.map(count => List.filled(count, paying(`{"200":1}`, 150)))
}

test "each kind of day goes round its own history, and the longest says how many runs there are" {
  empty = holding([(20, 0), (50, 0)])
  history = History {
    weekdays: needing([1, 2]),
    saturdays: needing([10, 20, 40]),
    sundays: needing([100, 200]),
  }

  expect turned_away(empty, history, [march(5)]) == 1 + 2 + 1
  expect turned_away(empty, history, [march(5), march(6), march(7)]) == 111 + 222 + 141
  expect turned_away(empty, history, [march(5), march(7), march(8)]) == 103 + 203 + 103
  expect turned_away(empty, history, [march(7), march(8), march(14)]) == 301 + 302 + 301
}

test "the reserve is paid out, and the shortfall adds up each tube's lowest in each run" {
  history = History { weekdays: needing([3]) + [[paying(`{"20":5,"50":5}`, 350)]] }
  outcome = play(holding([(20, 1), (50, 3)]), cash.of(`{"20":2,"50":3}`), history, weekdays(2))
  expect outcome.turned_away == 0 and outcome.shortfall == (1 + 3) + (1 + 0)
}

test "the tubes last only as long as they do in the worst run" {
  (fifties, days_lasted) = each((4, 0), (5, 1), (6, 2), (7, 3))
  history = History { weekdays: needing([1, 5, 1]) }
  outcome = play(holding([(20, 0), (50, fifties)]), Cash.none(), history, weekdays(3))
  expect outcome.days_lasted == days_lasted
}

// Someone who brings or needs one 50, at that hour.
fn bringing(hour: Int) -> Customer {
  Customer { coins: [0, 1], change_due: 0, time_of_day: 1h * hour }
}

fn asking(hour: Int) -> Customer {
  Customer { coins: [0, 0], change_due: 50, time_of_day: 1h * hour }
}

fn uploaded_until(date: Date, time_of_day: Duration, day: Day) -> History {
  History { weekdays: [day], uploaded_through: WallTime { date, time_of_day } }
}

test "at the last upload's moment a tube loses what it has gained, and regains nothing" {
  twenty = Customer { coins: [0, 0], change_due: 20, time_of_day: 7h }
  day = [twenty, bringing(7), asking(18), asking(18), Customer { ..twenty, time_of_day: 18h }]
  expect turned_away(holding([(20, 1), (50, 1)]), uploaded_until(march(1), 12h, day), [march(1)])
    == 2
}

test "a run reaches the last upload's moment once, even if the clocks went back that day" {
  history = uploaded_until(march(1), 90m, [bringing(2), bringing(1), asking(2), asking(3)])
  expect turned_away(holding([(20, 0), (50, 0)]), history, [march(1)]) == 0
}

// An upload may be a few minutes ahead, and so reach into a Saturday that's switched off.
test "with no later customer on the last upload's date, a run reaches that moment at its end" {
  (date, time_of_day, refused) = each((march(5), 6h, 1), (march(5), 20h, 2), (march(6), 1m, 2))
  history = uploaded_until(date, time_of_day, [asking(7), bringing(18)])
  expect turned_away(holding([(20, 0), (50, 0)]), history, [march(5), march(8)]) == refused
}
