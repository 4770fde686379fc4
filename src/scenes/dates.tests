// A payment's date decides its box and its day, even if it's late, set back or impossible.
import json
import time
import server/scenarios { TestClient, kill, move_clock, start }
import ../cash { Cash }
import ../main { with_server }
import ./helpers/calls {
  add_account, add_people, add_station, admin, count_box, expected_in, levels, listed, status_of,
  stocked_station, upload, visit,
}
import ./helpers/money { Few, payment, sale, short_changed, twenty }
import ./helpers/stored { replayed_days, run_sql, stored_payments }
import ./helpers/times { Minute, days_ago, friday, minute, new_year, on, thursday }

with scenarios

test "payments that are uploaded late go in the box that was there at the time" {
  with_server(() => {
    (north, (ann, auditor)) = (add_station(), add_people())
    first = visit(ann, minute(2), `{}`, "A").int_at("id")
    second = visit(ann, minute(4), `{}`, "B").int_at("id")
    expect count_box(auditor, first, `{"500":2}`).text_at("status") == "awaiting_uploads"

    _ = upload(north, minute(5), List.filled_by(5, i => payment(i + 1, minute(i + 1), `{"500":1}`)))
    expect status_of(auditor, first) == "balanced"
    expect auditor.get("/boxes/{first}").json_at("counts.0.expected_then") == `{}`
    expect expected_in(auditor, second) == `{"500":2}`
  })
}

test "times that differ by a microsecond keep their order, and finer ones can be repeated" {
  with_server(() => {
    (north, (ann, auditor)) = (add_station(), add_people())
    batch = ["0000009", "000001", "0000019"].map(fraction => "08:01:00.{fraction}Z")
    sent = List.filled_by(
      3,
      i => payment(i + 1, minute(1), `{"500":1}`).replace("08:01:00.000Z", batch[i]),
    )
    for _ in 0..2 {
      expect upload(north, minute(9), sent).int_at("next_number") == 4
    }

    id = visit(ann, minute(1), `{}`, "A").int_at("id")
    expect expected_in(auditor, id) == `{"500":1}`
  })
}

test "a new payment with a possible date can't be after `through`, which has to be possible too" {
  (through, at) = each(
    (on("03-01 12:00"), on("03-01 12:01")),
    (on("03-04 09:00"), on("03-04 09:05")),
    (new_year("2099"), on("03-01 12:01")),
    (new_year("2099"), new_year("2099")),
    (new_year("1969"), new_year("1969")),
  )

  with_server(() => {
    (north, _) = stocked_station(thursday)
    for number in [1, 2] {
      expect upload(north, through, [sale(number, at)]).status() == 400
    }

    expect stored_payments() == 0 and not admin().get("/stations").contains("uploaded_through")
  })
}

// ## Clocks that are set back

test "a station whose clock is set back doesn't put payments in a box that has left" {
  with_server(() => {
    (north, (ann, auditor)) = (add_station(), add_people())
    _ = upload(north, minute(3), [payment(1, minute(1), `{"500":1}`)])
    first = visit(ann, minute(2), `{}`, "A").int_at("id")
    _ = upload(north, minute(9), [payment(2, Moment.epoch(), `{"200":1}`)])
    second = visit(ann, minute(8), `{}`, "B").int_at("id")
    expect expected_in(auditor, first) == `{"500":1}`
    expect expected_in(auditor, second) == `{"200":1}`
  })
}

test "a clock that's set back doesn't reopen a box that left at the moment of the last upload" {
  with_server(() => {
    (north, (ann, auditor)) = (add_station(), add_people())
    _ = upload(north, minute(2), [payment(1, minute(1), `{"500":1}`)])
    first = visit(ann, minute(2), `{}`, "A").int_at("id")
    expect count_box(auditor, first, `{"500":1}`).text_at("status") == "balanced"

    _ = upload(north, minute(9), [payment(2, Moment.epoch(), `{"200":1}`)])
    second = visit(ann, minute(8), `{}`, "B").int_at("id")
    expect status_of(auditor, first) == "balanced"
    expect expected_in(auditor, second) == `{"200":1}`
  })
}

test "a payment from a clock that's set back is replayed on the day that it's booked" {
  with_server(() => {
    north = add_station()
    batch = [short_changed(1, days_ago(3), 20), short_changed(2, Moment.epoch(), 50)]
    _ = upload(north, minute(0), batch)
    expect replayed_days([]).map(day => day.map(customer => customer.change_due)) == [[20, 50]]
  })
}

test "a cancellation's time still shows that the next payment came after a box had left" {
  with_server(() => {
    (north, (ann, auditor)) = (add_station(), add_people())
    first = visit(ann, minute(2), `{}`, "A").int_at("id")
    second = visit(ann, minute(8), `{}`, "B").int_at("id")
    canceled = payment(1, minute(3), `{"500":1}`, `{"500":1}`)
    _ = upload(north, minute(9), [canceled, payment(2, minute(1), `{"200":1}`, price: 200)])
    expect expected_in(auditor, first) == `{}`
    expect expected_in(auditor, second) == `{"200":1}`
  })
}

// ## Impossible dates

test "a payment with an impossible date is booked like one from a clock that's set back" {
  odd_date = each(
    new_year("2099"),
    new_year("1969"),
    new_year("0000"),
    new_year("0001"),
    Moment.epoch() - 1us,
    Moment.from_ms(time.max_millis) + 999us,
  )

  with_server(() => {
    ((north, ann), auditor) = (stocked_station(thursday), add_account("aud", "auditor"))
    _ = upload(north, on("03-01 12:00"), [sale(1, on("03-01 08:00"))])
    boxes = ["03-01 12:00", "03-01 18:00", "03-02 18:00"].map(
      at => visit(ann, on(at), `{}`, at).int_at("id")
    )

    for _ in 0..2 {
      reply = upload(north, on("03-03 00:00"), [sale(2, odd_date), sale(3, on("03-02 08:00"))])
      expect reply.status() == 200 and reply.int_at("next_number") == 4
      expect levels() == [37] and boxes.all(id => expected_in(auditor, id) == `{"200":1}`)
    }

    changed = upload(north, on("03-03 00:00"), [sale(2, new_year("2098"))])
    expect changed.text_at("code") == "number_reused"
  })
}

test "an impossible date at the very start of a station's uploads is booked before its first refill" {
  with_server(() => {
    ((north, ann), auditor) = (stocked_station(thursday), add_account("aud", "auditor"))
    expect upload(north, on("03-04 09:00"), [sale(1, new_year("2099"))]).status() == 200
    box = auditor.get("/boxes/{visit(ann, on("03-01 08:00"), `{}`, "A").int_at("id")}")
    expect box.json_at("expected") == `{"200":1}` and levels() == [40]
    expect box.json_at("unexplained_change") == `{"20":1}`
  })
}

test "the day of an impossible date at the very start is replayed, as a quiet weekday" {
  with_server(() => {
    (north, _) = stocked_station(friday)
    log = [sale(1, new_year("2096"))] + List.filled_by(10, i => sale(i + 2, on("03-01 08:00")))
    expect upload(north, on("03-05 00:00"), log).status() == 200
    expect levels() == [30] and listed("refill lasts weekdays_replayed") == `{"20":3} true 2`
  })
}

// Boxes are taken on Tuesday and Wednesday at 06:00, and the station has uploaded nothing through
// Wednesday 00:00. Returns it, and an auditor.
fn station_with_two_boxes() -> (TestClient, TestClient) {
  ((north, ann), auditor) = (stocked_station(thursday), add_account("aud", "auditor"))
  for at in ["03-02 06:00", "03-03 06:00"] { expect visit(ann, on(at), `{}`, at).status() == 201 }
  expect upload(north, on("03-03 00:00"), []).status() == 200
  (north, auditor)
}

fn both_boxes(auditor: TestClient) -> Text { [2, 3].map(id => expected_in(auditor, id)).join(" ") }

fn mondays_sales(second_date: Moment) -> List<Text> {
  List.filled_by(5, i => sale(i + 1, if i == 1 { second_date } else { on("03-01 08:00") + 1h * i }))
}

test "late payments stay in their box after an impossible date, but not after one that's set back" {
  (second_date, expected) = each(
    (new_year("2099"), `{"200":5} {}`),
    (new_year("1969"), `{"200":5} {}`),
    (on("03-01 08:00") - 1s, `{"200":1} {"200":4}`),
  )

  with_server(() => {
    (north, auditor) = station_with_two_boxes()
    expect upload(north, on("03-04 00:00"), mondays_sales(second_date)).status() == 200
    expect both_boxes(auditor) == expected and levels() == [35]
  })
}

test "a payment with an impossible date moves back to the box and the day of one that follows it" {
  with_server(() => {
    ((north, auditor), sales) = (station_with_two_boxes(), mondays_sales(new_year("2099")))
    expect upload(north, on("03-04 00:00"), sales[..2]).status() == 200
    expect both_boxes(auditor) == `{"200":1} {"200":1}`

    for batch in [copy sales[2..], sales] {
      expect upload(north, on("03-04 00:00"), batch).int_at("next_number") == 6
      expect both_boxes(auditor) == `{"200":5} {}` and levels() == [35]
      expect replayed_days([]).map(day => day.map(customer => customer.time_of_day))
        == [[8h, 10h, 10h, 11h, 12h]]
    }
  })
}

test "an impossible date that an older version saved doesn't move the payments that follow it" {
  (second_date, expected) = each(
    (new_year("2099"), `{"200":5} {}`),
    (new_year("1969"), `{"200":5} {}`),
    // One that's set back takes the rest past both.
    (on("03-01 08:00") - 1s, `{"200":1} {"200":1}`),
  )

  with_server(() => {
    ((north, auditor), sales) = (station_with_two_boxes(), mondays_sales(second_date))
    expect upload(north, on("03-04 00:00"), sales[..2]).status() == 200

    // This leaves what that version saved, so the server migrates it as it starts.
    kill()
    _ = run_sql("alter table payment drop column last_dated_at")
    expect run_sql("delete from st_step where name like '%last_dated_at'") == 2

    start([])
    expect upload(north, on("03-04 00:00"), sales).status() == 200
    expect both_boxes(auditor) == expected
  })
}

// ## Saving a date as it was sent

test "a repeat is harmless once its date has become possible, and is after `through`" {
  with_server(() => {
    (north, _) = stocked_station(thursday)
    log = [sale(1, on("03-04 08:00")), sale(2, on("03-04 09:06"))]
    for _ in 0..2 {
      expect upload(north, on("03-04 09:00"), log).status() == 200 and levels() == [38]
      move_clock(1h)
    }
  })
}

test "a date that's thousands of years ago is saved, and a repeat is compared with it" {
  ancient = sale(1, new_year(each("-005000", "-016000")))
  with_server(() => {
    (north, _) = stocked_station(thursday)
    for _ in 0..2 {
      reply = upload(north, on("03-04 00:00"), [ancient])
      expect reply.status() == 200 and reply.int_at("next_number") == 2
    }

    changed = upload(north, on("03-04 00:00"), [sale(1, new_year("-006000"))])
    expect changed.status() == 409 and changed.text_at("code") == "number_reused"
    expect upload(north, on("03-04 00:00"), [sale(2, on("03-01 08:00"))]).int_at("next_number") == 3
  })
}

// Each is accepted and can be sent again, but not with a date that's a microsecond away.
fn expect_saved_exactly(impossible_dates: [Moment]) {
  with_server(() => {
    north = add_station()
    log = List.filled_by(impossible_dates.size, i => sale(i + 1, impossible_dates[i]))
    for _ in 0..2 { expect upload(north, minute(0), log).status() == 200 }
    for i, date in impossible_dates {
      for other in [date - 1us, date + 1us].filter(near => near != date) {
        expect upload(north, minute(0), [sale(i + 1, other)]).text_at("code") == "number_reused"
      }
    }
  })
}

test "any impossible date that can be read is saved exactly" (dates: [Moment; 4]) {
  set_time_limit(5m)
  expect_saved_exactly(dates.filter(date => not (Moment.epoch() <= date <= minute(120))))
}

test "so are the first and last that can be read, and those around the first that Postgres has" {
  first_in_postgres = time.parse_moment("-004713-11-24T00:00:00Z") else panic("it's a time")
  expect_saved_exactly([
    Moment.epoch() - forever,
    first_in_postgres - 1us,
    first_in_postgres,
    first_in_postgres + 1us,
    Moment.epoch() + forever,
  ])
}

test "a date that can't be read is refused, by its field" {
  unreadable = each("0000-00-00T00:00:00Z", "-030000-01-01T00:00:00Z", "+030000-01-01T00:00:00Z")
  with_server(() => {
    reply = upload(add_station(), minute(9), [twenty(1).replace("{minute(1)}", unreadable)])
    expect reply.status() == 400 and reply.text_at("field") == "payments[0].at"
  })
}

// ## Drawn logs

type Dating = at(Minute) | before_1970(Few) | ahead_of_server(Few)

fn Dating.date(self, now: Moment) -> Moment {
  match self {
    :at(n) => minute(n)
    :before_1970(n) => Moment.epoch() - 1us - 24h * n.pow(6)
    :ahead_of_server(n) => now + 6m + 1h * n.pow(8)
  }
}

type Price = Int where 0 <= it <= 1_000_000
type LogEntry = pays(Dating, Price) | uploads(through: Minute)
type LogEntries = List<LogEntry> where it.size <= 14

// Each payment takes a note of its own, so a box shows just which payments are in it.
fn taking_note(number: Int, at: Moment, note: Int, price: Int = 0) -> Text {
  payment(number, at, json.object().put("{note}", 1).finish(), `{}`, price)
}

const box_minutes: List<Int> = [0, 3, 6, 9, 13]

fn take_boxes(collector: TestClient, station_id: Int = 1) -> List<Int> {
  box_minutes.map(
    at => visit(collector, minute(at), `{}`, "{station_id} {at}", station_id).int_at("id")
  )
}

// `date` is none if it was impossible. `first_unsent` is just after the uploads before its own.
data Logged { date: Moment?, first_unsent: Moment }

fn booked_times(log: [Logged]) -> List<Moment> {
  var times = List<Moment>()
  for i, one in log {
    last_possible = log[..i]
        .find_last_where(earlier => earlier.date is not none)
        .map(at => times[at])
      else Moment.epoch()
    times.push(match one.date {
      some(date) if date >= last_possible => date
      some(_) => max(last_possible, one.first_unsent)
      none => max(times.last() else Moment.epoch(), one.first_unsent)
    })
  }

  for i in reverse 1..log.size {
    if log[i - 1].date is none { times[i - 1] = min(times[i - 1], times[i]) }
  }

  times
}

// The station sends its whole log each time, an hour apart, so some of its dates become possible
// later.
test "whatever its dates and prices, a log is accepted, and each payment is in one box" (
  entries: LogEntries,
) {
  set_time_limit(5m)
  with_server(() => {
    (north, (ann, auditor)) = (add_station(), add_people())
    ids = take_boxes(ann)

    var log = List<Text>(), model = List<Logged>(), now = minute(60)
    var first_unsent = Moment.epoch(), latest_date = Moment.epoch()
    for entry in entries + [:uploads(12)] {
      match entry {
        :pays(dating, price) => {
          date = dating.date(now)
          if dating is :at(_) { latest_date = max(latest_date, date) }
          model.push(Logged { date: if dating is :at(_) { date } else { none }, first_unsent })
          log.push(taking_note(log.size + 1, date, 1000 + log.size, price))
        }
        :uploads(at) => {
          through = max(minute(at), latest_date)
          reply = upload(north, through, log)
          expect reply.status() == 200 and reply.int_at("next_number") == log.size + 1

          var boxes = List.filled(ids.size, Cash.none())
          for i, booked_at in booked_times(model) {
            boxes[box_minutes.count(taken => minute(taken) < booked_at)].add(1000 + i, 1)
          }

          expect ids.map(id => expected_in(auditor, id)) == boxes.map(box => json.encode(box))

          first_unsent = max(first_unsent, through + 1us)
          latest_date = Moment.epoch()
          move_clock(1h)
          now += 1h
        }
      }
    }
  })
}

fn notes_in(auditor: TestClient, box_id: Int) -> List<Int> {
  cash.of(expected_in(auditor, box_id)).counts.keys().map(note => Int(note)).sorted()
}

// A payment, and the `through` of any upload that's made just before it.
data Sending { uploads_first: Minute?, dating: Dating }

// South sends the same log, without some or all of the payments whose dates are impossible.
test "a payment with an impossible date never moves another payment to a different box" (
  sendings: [Sending; 8],
  is_left_out: [Bool; 8],
) {
  set_time_limit(5m)
  with_server(() => {
    (senders, (ann, auditor)) = ([add_station(), add_station("South")], add_people())
    (north_boxes, south_boxes) = (take_boxes(ann, 1), take_boxes(ann, 2))
    var logs: [List<Text>; 2] = [[], []], latest_date = Moment.epoch(), left_out = List<Int>()
    for i, sending in sendings {
      if sending.uploads_first is some(at) {
        for s in 0..2 {
          expect upload(senders[s], max(minute(at), latest_date), logs[s]).status() == 200
        }
      }

      date = sending.dating.date(minute(60))
      if sending.dating is :at(_) { latest_date = max(latest_date, date) }
      logs[0].push(taking_note(logs[0].size + 1, date, 1000 + i))
      if is_left_out[i] and sending.dating is not :at(_) {
        left_out.push(1000 + i)
      } else {
        logs[1].push(taking_note(logs[1].size + 1, date, 1000 + i))
      }
    }

    for s in 0..2 {
      expect upload(senders[s], minute(12), logs[s]).status() == 200
    }

    for i, id in north_boxes {
      others = notes_in(auditor, id).filter(note => not left_out.has(note))
      expect others == notes_in(auditor, south_boxes[i])
    }
  })
}
