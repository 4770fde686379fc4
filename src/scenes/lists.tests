// Packing lists at stations that have no planning settings.
import time
import server/scenarios { move_clock }
import ../calendar { march }
import ../cash
import ../customers { Customer }
import ../ledger
import ../main { with_server }
import ./helpers/calls {
  add_account, add_station, admin, listed, one_tube, packing_list, stocked_station, upload, visit,
}
import ./helpers/money { Few, cash_json, five_sales, in_twenties, payment, sale, short_changed }
import ./helpers/stored { replayed_days }
import ./helpers/times {
  DayCount, Hour, begin_at, days_ago, minute, on, thursday, thursday_afternoon,
}

with scenarios

test "a packing list covers each weekday to the next visit, and can be recorded as it is" {
  with_server(() => {
    (north, ann) = (add_station(), add_account("ann", "collector"))
    expect packing_list(ann, "2027-03-08").json_at("refill") == `{"20":10,"50":10}`
    expect packing_list(ann, "2027-03-08").json_at("lasts") == "null"
    expect packing_list(ann, "2027-03-08").json_at("weekdays_missing") == "null"

    _ = visit(ann, days_ago(9), `{"20":2}`)
    _ = upload(north, minute(60), [short_changed(1, days_ago(3), 20)])
    list = packing_list(ann, "2027-03-08")
    expect list.int_at("weekdays_ahead") == 6 and list.int_at("weekdays_replayed") == 1
    expect list.json_at("refill") == `{"20":4}` and list.json_at("lasts") == "true"

    expect visit(ann, minute(60), list.json_at("refill")).status() == 201
    expect packing_list(ann, "2027-03-08").json_at("refill") == `{}`
    expect packing_list(ann, "2027-04-01").json_at("refill") == `{"20":4}`
    expect packing_list(ann, "2027-04-01").json_at("lasts") == "false"

    for bad in ["2027-02-28", "2027-04-02", "9999-12-31", "soon"] {
      expect packing_list(ann, bad).status() == 400
    }
  })
}

// ## The days that are replayed

test "the replay leaves out weekends and unfinished days, by the station's own clock" {
  with_server(() => {
    (north, ann) = (add_station(time_zone: "Pacific/Honolulu"), add_account("ann", "collector"))

    // 08:00 UTC is 22:00 on the day before in Honolulu, where the scene begins on Sunday night.
    _ = upload(north, days_ago(2), [
      short_changed(1, days_ago(9), 20),   // Friday
      short_changed(2, days_ago(7), 50),   // Sunday
      short_changed(3, days_ago(2), 100),  // Friday, which isn't over
    ])

    list = packing_list(ann, "2027-03-01")
    expect list.int_at("weekdays_missing") == 1 and list.int_at("weekdays_ahead") == 1
    expect list.json_at("refill") == `{"20":2}`
    expect packing_list(ann, "2027-02-28").int_at("weekdays_ahead") == 0

    _ = upload(north, days_ago(1), [])
    expect packing_list(ann, "2027-03-01").json_at("refill") == `{"20":1,"50":2}`
  })
}

test "only the latest 20 weekdays are replayed" {
  with_server(() => {
    (north, ann) = (add_station(), add_account("ann", "collector"))
    batch =
      List.filled_by(31, i => short_changed(i + 1, days_ago(31 - i), if i == 0 { 50 } else { 20 }))
    _ = upload(north, minute(0), batch)
    list = packing_list(ann, "2027-03-01")
    expect list.int_at("weekdays_replayed") == 20 and list.json_at("refill") == `{"20":1}`
  })
}

test "a day that's too long for one read is replayed whole, and in order" {
  with_server(() => {
    north = add_station()
    owed = List.filled_by(ledger.payments_per_read + 1, i => i % 499)
    batch = List.filled_by(owed.size, i => short_changed(i + 1, days_ago(3), owed[i]))
    for chunk in batch.chunks(1000) { expect upload(north, days_ago(3), chunk).status() == 200 }
    _ = upload(north, minute(0), [])
    expect replayed_days([])
      == [owed.map(change_due => Customer { coins: [], change_due, time_of_day: 8h })]
  })
}

// ## Stations that have been offline

test "a list allows for the weekdays that a station hasn't uploaded, up to ten of them" {
  (through, capacity, missing, refill, lasts, replayed) = each(
    (on("02-26 12:00"), 100, 4, 15, "true", 1),
    (on("02-27 12:00"), 100, 3, 10, "true", 1),
    (on("03-04 00:00"), 100, 0, 0, "true", 1),
    (on("03-03 23:59"), 100, 1, 0, "true", 1),
    (on("02-26 12:00"), 40, 4, 5, "false", 1),
    (on("02-18 12:00"), 100, 10, 45, "true", 1),
    (on("02-17 23:00"), 100, 11, 65, "null", 0),
  )

  with_server(() => {
    (north, ann) = stocked_station(thursday, layout: one_tube(capacity))
    expect upload(north, through, five_sales()).status() == 200
    list = packing_list(ann, "2027-03-11")
    expect list.json_at("refill") == cash_json(twenties: refill)
    expect list.json_at("lasts") == lasts and list.int_at("weekdays_replayed") == replayed
    expect list.int_at("weekdays_missing") == missing and list.int_at("weekdays_ahead") == 6
    expect list.int_at("tubes.0.coins") == 35
  })
}

test "no weekday is missing after an upload through tomorrow, and thousands are after one in 1970" {
  with_server(() => {
    (north, ann) = stocked_station(thursday)
    _ = upload(north, Moment.epoch(), [])
    expect packing_list(ann, "2027-03-04").int_at("weekdays_missing") == 14_915

    move_clock(14h + 58m)
    expect upload(north, on("03-05 00:01"), five_sales()).status() == 200
    list = packing_list(ann, "2027-03-04")
    expect list.int_at("weekdays_missing") == 0 and list.json_at("lasts") == "true"
  })
}

// None of these has summer time.
table Place | time_zone: Str       | hours_ahead: Int {
  west      | "Pacific/Honolulu"   | -10
  middle    | "UTC"                | 0
  east      | "Pacific/Kiritimati" | 14
}

// The station sells five times on every weekday, at any hour, whether or not it uploads. Days count
// from Monday, March 1, by its own clock.
test "a list says that it lasts exactly when a steady station won't run out" (
  place: Place,
  today: Few,
  hour: Hour,
  days_silent: DayCount,
  upload_hour: Hour,
  days_ahead: DayCount,
) {
  set_time_limit(5m)
  midnight = on("03-01 00:00") - 1h * place.hours_ahead
  now = midnight + 24h * (7 + today) + 1h * hour
  (upload_day, visit_day) = (7 + today - days_silent, 7 + today + days_ahead)
  through = min(midnight + 24h * upload_day + 1h * upload_hour, now)

  var still_to_pay = 0, missing = 0
  for day in upload_day..=visit_day {
    if day.floor_mod(7) >= 5 { continue }
    still_to_pay += 5
    if day < 7 + today { missing += 1 }
  }

  with_server(() => {
    (north, ann) = stocked_station(now, time_zone: place.time_zone)
    sales = List.filled_by(5, i => sale(i + 1, on("02-10 12:00")))
    expect upload(north, through, sales).status() == 200

    list = packing_list(ann, "{time.date(on("03-01 00:00") + 24h * visit_day)}")
    if missing > 10 {
      expect list.json_at("lasts") == "null" and list.json_at("refill") == `{"20":65}`
    } else {
      expect list.json_at("lasts") == "{still_to_pay <= 100}"
      expect list.json_at("refill") == cash_json(twenties: still_to_pay.clamp(35, 100) - 35)
    }

    expect list.int_at("weekdays_missing") == missing
  })
}

// ## Days that are partly uploaded

// From Monday on, ten 20s come in at 07:00, and there are 15 sales from 18:00.
fn mornings_and_evenings(through: Moment) -> List<Text> {
  var log = List<Text>()
  for day in 1..=4 {
    (morning, evening) = (on("03-0{day} 07:00"), on("03-0{day} 18:00"))
    if morning <= through { log.push(in_twenties(log.size + 1, morning, 10)) }
    if evening > through { break }
    for i in 0..15 { log.push(sale(log.size + 1, evening + 1m * i)) }
  }

  log
}

test "uploading the morning's coins doesn't take them off the list" {
  (through, coins, missing) = each(
    (on("03-04 00:00"), 0, 0),
    (on("03-04 07:00"), 10, 0),
    (on("03-04 12:00"), 10, 0),
    (on("03-03 12:00"), 15, 1),
  )

  with_server(() => {
    (north, _) = stocked_station(thursday_afternoon, twenties: 15)
    expect upload(north, through, mornings_and_evenings(through)).status() == 200
    expect listed("tubes.0.coins weekdays_missing", "2027-03-05") == "{coins} {missing}"
    expect listed("refill lasts", "2027-03-05") == `{"20":10} true`
  })
}

test "the change that was paid in the uploaded hours is still played again" {
  with_server(() => {
    (north, _) = stocked_station(thursday_afternoon)
    sales = List.filled_by(10, i => sale(i + 1, on("03-01 08:00") + 1m * i))
    expect upload(north, on("03-04 12:00"), sales).status() == 200
    expect listed("refill lasts") == `{"20":30} true`
  })
}

// The tube is empty, and on the one past day ten 20s come in, and then there's a sale. So the list
// needs a coin just if the run reaches the upload's moment between those two.
test "a run reaches the last upload's moment by the station's own clock, to the microsecond" {
  (time_zone, through, refill) = each(
    ("UTC", on("03-04 07:00") - 1us, `{}`),
    ("UTC", on("03-04 07:00"), `{"20":1}`),
    ("UTC", on("03-04 10:00"), `{"20":1}`),
    ("UTC", on("03-04 10:00") + 1us, `{}`),

    // Summer time has begun there since, so the coins came at 02:00, and this is 02:30.
    ("America/New_York", on("03-18 06:30"), `{"20":1}`),
    ("America/New_York", on("03-18 09:30"), `{}`),
  )

  with_server(() => {
    begin_at(through)
    north = add_station(time_zone: time_zone, layout: one_tube(100))
    emptying = payment(3, on("02-27 12:00"), `{}`, `{"20":9}`)
    log = [in_twenties(1, on("02-26 07:00"), 10), sale(2, on("02-26 10:00") + 1us), emptying]
    expect upload(north, through, log).status() == 200
    expect listed("refill lasts", "{time.date(through)}") == refill + " true"
  })
}

// A customer who comes at the same time on each weekday, with some 20s or to be given some.
data Regular { hour: Hour, twenties: Few, brings_them: Bool }

fn Regular.payment(self, number: Int, midnight: Moment) -> Text {
  at = midnight + 1h * @hour
  if @brings_them { return in_twenties(number, at, @twenties) }
  payment(number, at, `{"200":1}`, cash_json(@twenties), 200 - 20 * @twenties)
}

// This knows nothing of runs. It follows the station itself from the moment of each upload.
test "a steady station doesn't run out after a list that lasts, at whatever hour it's made" (
  place: Place,
  drawn: [Regular; 6],
) {
  set_time_limit(5m)
  regulars = drawn.sorted_by(regular => regular.hour)
  tuesday = on("03-09 00:00") - 1h * place.hours_ahead
  log = List.filled_by(12, i => regulars[i % 6].payment(i + 1, tuesday + 24h * (i / 6 - 1)))
  with_server(() => {
    begin_at(tuesday + 23h)
    north = add_station(time_zone: place.time_zone, layout: one_tube(20))
    for hour in regulars.map(regular => regular.hour) {
      so_far = regulars.count(regular => regular.hour <= hour)
      expect upload(north, tuesday + 1h * hour, log[..6 + so_far]).status() == 200
      for (next_visit, to_come) in [
        (9, copy regulars[so_far..]),
        (10, regulars[so_far..] + regulars),
      ] {
        list = packing_list(admin(), "{march(next_visit)}")
        var held = list.int_at("tubes.0.coins") + cash.of(list.json_at("refill")).count(20)
        for regular in to_come {
          held = if regular.brings_them {
            min(held + regular.twenties, 20)
          } else {
            held - regular.twenties
          }

          expect held >= 0 or list.json_at("lasts") == "false"
        }
      }
    }
  })
}
