// A station's planning settings, and what each does to its packing lists.
import tasks
import server/scenarios { kill, start }
import ../main { with_server }
import ./helpers/calls {
  add_account, add_station, admin, levels, listed, one_tube, packing_list, set_planning,
  stocked_station, upload, visit,
}
import ./helpers/money { five_sales, in_twenties, sale, short_changed, twenty }
import ./helpers/stored { replayed_history, run_sql }
import ./helpers/times { minute, on, thursday }

with scenarios

const default_settings: Str = `{"saturdays":false,"sundays":false,"reserve":{},"roll_sizes":{}}`

const both_days: Str = `{"saturdays":true,"sundays":true}`

const with_reserve: Str = `{"saturdays":true,"sundays":true,"reserve":{"20":10}}`

const with_reserve_and_rolls: Str = """
  \{"saturdays":true,"sundays":true,"reserve":\{"20":10},"roll_sizes":\{"20":25}}
  """

fn rolls_of(size: Int) -> Text { `{"roll_sizes":{"20":` + "{size}" + `}}` }

// The sales on a Saturday, a Sunday and a Monday.
const last_weekend: List<(Text, Int)> = [("02-27", 10), ("02-28", 3), ("03-01", 5)]
const weekend_before: List<(Text, Int)> = [("02-20", 10), ("02-21", 3), ("02-22", 5)]

// Begins on Thursday, with a stocked station that made this many sales on each of these days.
fn sell_on(days: [(Text, Int)], capacity: Int = 100, through: Str = "03-04 00:00") {
  (north, _) = stocked_station(thursday, layout: one_tube(capacity))
  times = days.flat_map(((day, count)) => List.filled(count, on("{day} 08:00")))
  sales = List.filled_by(times.size, i => sale(i + 1, times[i]))
  expect upload(north, on(through), sales).status() == 200
}

// Begins on Thursday, with a station that paid out five of its ten 20s on Monday, and then got them
// back. Its tube of 50s is empty.
fn dip_on_monday() {
  layout = `[{"denomination":20,"capacity":100},{"denomination":50,"capacity":30}]`
  (north, _) = stocked_station(thursday, twenties: 10, layout: layout)
  sales = List.filled_by(5, i => sale(i + 1, on("03-01 08:00")))
  _ = upload(north, on("03-04 00:00"), sales + [in_twenties(6, on("03-01 20:00"), 5)])
}

// ## Saving the settings

test "settings are replaced whole, belong to one station, and outlast a restart" {
  with_server(() => {
    (_, _, ann) = (add_station(), add_station("South"), add_account("ann", "collector"))
    all_stations = ann.get("/stations").body
    expect ann.get("/stations/1/planning").body == default_settings

    chosen = `{"saturdays":true,"sundays":false,"reserve":{"20":10},"roll_sizes":{"50":5}}`
    reply = set_planning(chosen)
    expect reply.status() == 200 and reply.body == chosen

    kill()
    start([])
    expect ann.get("/stations/1/planning").body == chosen
    expect ann.get("/stations/2/planning").body == default_settings
    expect ann.get("/stations").body == all_stations

    for (sent, saved) in [
      (`{"sundays":true}`, `{"saturdays":false,"sundays":true,"reserve":{},"roll_sizes":{}}`),
      (`{}`, default_settings),
      (`{"reserve":{"20":0,"500":0}}`, default_settings),
      (`{"roll_sizes":{"20":0,"500":0}}`, default_settings),
    ] {
      expect set_planning(sent).body == saved and ann.get("/stations/1/planning").body == saved
    }

    expect set_planning(`{}`, 3).status() == 404 and ann.get("/stations/3/planning").status() == 404
  })
}

test "a reserve has to fit in a tube, or the settings stay as they were" {
  with_server(() => {
    _ = add_station(layout: one_tube(100))
    accepted = set_planning(`{"reserve":{"20":100}}`)
    expect accepted.status() == 200
    for reserve in [
      `{"20":101}`,
      `{"20":-1}`,
      `{"50":1}`,
      `{"20":1,"50":1}`,
      `{"20":9223372036854775807}`,
    ] {
      expect set_planning(`{"sundays":true,"reserve":` + reserve + `}`).status() == 400
      expect admin().get("/stations/1/planning").body == accepted.body
    }
  })
}

test "roll sizes are refused just as a reserve is, under their own name" {
  with_server(() => {
    _ = add_station(layout: one_tube(100))
    accepted = set_planning(`{"roll_sizes":{"20":100}}`)
    expect accepted.status() == 200
    for coins in [`{"20":-1}`, `{"20":101}`, `{"50":25}`, `{"20":9223372036854775807}`, "null"] {
      as_reserve = set_planning(`{"sundays":true,"reserve":` + coins + `}`)
      refusal = set_planning(`{"sundays":true,"roll_sizes":` + coins + `}`)
      expect refusal.status() == 400 and refusal.text_at("field") == "roll_sizes"
      expect refusal.body == as_reserve.body.replace("reserve", "roll_sizes")
      expect admin().get("/stations/1/planning").body == accepted.body
    }
  })
}

test "settings that were saved before there were roll sizes are kept, and have none" {
  with_server(() => {
    _ = add_station()
    saved = `{"saturdays":true,"sundays":false,"reserve":{"20":10}}`
    expect run_sql("update station set planning = {saved}::text::jsonb") == 1

    expect admin().get("/stations/1/planning").body
      == `{"saturdays":true,"sundays":false,"reserve":{"20":10},"roll_sizes":{}}`
  })
}

test "settings that are sent at once, beside an upload, aren't mixed" {
  with_server(() => {
    north = add_station()
    sent = [
      `{"saturdays":true}`,
      `{"sundays":true}`,
      `{"reserve":{"50":3}}`,
      `{"roll_sizes":{"20":5}}`,
    ]
    (replies, receipt) = tasks.all(
      () => tasks.map_index(sent.size, i => set_planning(sent[i])),
      () => upload(north, minute(1), [twenty(1)]),
    )

    saved = admin().get("/stations/1/planning").body
    expect replies.all(reply => reply.status() == 200) and replies.any(reply => reply.body == saved)
    expect receipt.status() == 200 and levels() == [1, 0]
  })
}

test "settings change no other station's list, and no tube or box" {
  with_server(() => {
    sell_on(last_weekend)
    (south, auditor) = (add_station("South", layout: one_tube(100)), add_account("aud", "auditor"))
    _ = upload(south, on("03-04 00:00"), five_sales())
    _ = visit(add_account("cy", "collector"), on("03-02 08:00"), `{}`, "A")

    pages = ["/stations/2/packing-list?next_visit=2027-03-11", "/stations/1/tubes", "/boxes"]
    before = pages.map(page => (200, auditor.get(page).body))
    expect set_planning(each(with_reserve, rolls_of(25))).status() == 200
    expect pages.map(page => auditor.get(page)).map(reply => (reply.status(), reply.body)) == before
  })
}

// ## Weekends

test "a list allows for each weekend day that's switched on" {
  with_server(() => {
    sell_on(last_weekend)
    expect listed("refill lasts keeps_reserve runs_out_on") == `{"20":8} true true null`
    expect listed("weekend_days_replayed") == "0"
    with_no_settings = packing_list(admin(), "2027-03-11").body

    for (settings, expected) in [
      (`{"saturdays":true}`, `{"20":18} 1`),
      (`{"sundays":true}`, `{"20":11} 1`),
      (both_days, `{"20":21} 2`),
      (with_reserve, `{"20":31} 2`),
    ] {
      _ = set_planning(settings)
      expect listed("refill weekend_days_replayed") == expected
      expect listed("lasts keeps_reserve weekdays_ahead weekdays_replayed") == "true true 6 1"
    }

    _ = set_planning(`{}`)
    expect packing_list(admin(), "2027-03-11").body == with_no_settings
  })
}

test "a weekend that hasn't been uploaded is played too" {
  (capacity, expected) = each((100, `{"20":49} true null`), (40, `{"20":18} false "2027-03-06"`))
  with_server(() => {
    sell_on(weekend_before, capacity, through: "02-27 12:00")
    _ = set_planning(both_days)
    expect listed("refill lasts runs_out_on") == expected and listed("weekdays_missing") == "3"
  })
}

test "a list can say that a station has run out already" {
  with_server(() => {
    sell_on([("02-20", 30), ("02-22", 10)], capacity: 40, through: "02-27 12:00")
    _ = set_planning(`{"saturdays":true}`)
    expect listed("refill lasts runs_out_on") == `{"20":40} false "2027-03-02"`
  })
}

test "nothing is replayed if a run would reach a kind of day that has no history" {
  with_server(() => {
    sell_on([("02-27", 10), ("03-01", 5)])
    _ = set_planning(both_days)
    names = "refill lasts keeps_reserve runs_out_on weekdays_replayed weekend_days_replayed"
    expect listed(names) == `{"20":75} null null null 0 0`
    expect listed(names, "2027-03-05") == `{} true true null 1 1`
  })
}

test "each Saturday starts a run, even with fewer weekdays to replay" {
  with_server(() => {
    sell_on([("02-20", 2)] + last_weekend)
    _ = set_planning(`{"saturdays":true}`)
    expect listed("refill weekend_days_replayed") == `{"20":20} 2`
    expect listed("refill", "2027-03-18") == `{"20":47}`
  })
}

test "only the latest 4 Saturdays and Sundays that are fully uploaded are replayed" {
  with_server(() => {
    (north, _) = stocked_station(thursday)

    // There's a customer on each day from Saturday, January 23, who's owed that day's number.
    batch = List.filled_by(37, i => short_changed(i + 1, on("01-23 08:00") + 24h * i, i))
    expect upload(north, on("02-28 12:00"), batch).status() == 200
    _ = set_planning(both_days)
    past = replayed_history([])
    expect past.saturdays.map(day => day[0].change_due) == [14, 21, 28, 35]
    expect past.sundays.map(day => day[0].change_due) == [8, 15, 22, 29]
    expect listed("weekdays_replayed weekend_days_replayed") == "20 8"
  })
}

test "weekends don't count toward the ten weekdays that may be missing" {
  (through, expected) = each(("02-18 12:00", "10 true 1"), ("02-17 23:00", "11 null 0"))
  with_server(() => {
    sell_on([("02-07", 1), ("02-15", 1)], through: through)
    _ = set_planning(`{"sundays":true}`)
    expect listed("weekdays_missing lasts weekend_days_replayed") == expected
  })
}

// ## The reserve

test "a list packs the reserve too, and says whether the tube had room for it" {
  (capacity, next_visit, expected) = each(
    (100, "2027-03-11", `{"20":31} true true null`),
    (50, "2027-03-11", `{"20":28} true false null`),
    (40, "2027-03-18", `{"20":18} false false "2027-03-11"`),
  )

  with_server(() => {
    sell_on(last_weekend, capacity)
    _ = set_planning(with_reserve)
    expect listed("refill lasts keeps_reserve runs_out_on", next_visit) == expected
  })
}

test "the reserve is kept at a tube's lowest, and in a tube that's never used" {
  with_server(() => {
    dip_on_monday()
    _ = set_planning(`{"reserve":{"20":8,"50":4}}`)
    expect listed("refill keeps_reserve") == `{"20":3,"50":4} true`
  })
}

// ## Whole rolls

test "a list is rounded up to whole rolls, and nothing else in it changes" {
  with_server(() => {
    sell_on(last_weekend)
    unrounded = packing_list(admin(), "2027-03-11").body
    for (size, count) in [(25, 25), (7, 14), (8, 8), (4, 8), (1, 8), (0, 8)] {
      expect set_planning(rolls_of(size)).status() == 200
      expect listed("refill.20 lasts keeps_reserve runs_out_on tubes.0.coins")
        == "{count} true true null 22"
      expect packing_list(admin(), "2027-03-11").body
        == unrounded.replace(`{"20":8}`, `{"20":` + "{count}" + `}`)
    }
  })
}

test "weekends and the reserve are packed before the rounding" {
  with_server(() => {
    sell_on(last_weekend)
    _ = set_planning(with_reserve_and_rolls)
    expect listed("refill lasts keeps_reserve") == `{"20":50} true true`
    _ = set_planning(with_reserve)
    expect listed("refill lasts keeps_reserve") == `{"20":31} true true`
  })
}

test "a tube that needs nothing gets no roll" {
  with_server(() => {
    sell_on(last_weekend)
    _ = set_planning(rolls_of(25))
    expect listed("refill lasts", "2027-03-05") == `{} true`
  })
}

test "a denomination with no roll size is listed to the coin" {
  with_server(() => {
    dip_on_monday()
    _ = set_planning(`{"reserve":{"20":8,"50":4},"roll_sizes":{"20":25}}`)
    expect listed("refill") == `{"20":25,"50":4}`
    _ = set_planning(`{"reserve":{"20":8,"50":4},"roll_sizes":{"20":25,"50":10}}`)
    expect listed("refill") == `{"20":25,"50":10}`
  })
}

test "a list that isn't replayed fills the tube, whether or not that's whole rolls" {
  with_server(() => {
    _ = add_station(layout: one_tube(100))
    expect set_planning(rolls_of(each(25, 30))).status() == 200
    expect listed("refill lasts") == `{"20":100} null`
  })
}

// Each of these needs 31 coins, and has 22.
test "a tube with no room for the whole rolls is filled, and that refill can be recorded" {
  (capacity, expected) =
    each((72, `{"20":50} true true`), (71, `{"20":49} true true`), (50, `{"20":28} true false`))

  with_server(() => {
    sell_on(last_weekend, capacity)
    _ = set_planning(with_reserve_and_rolls)
    expect listed("refill lasts keeps_reserve") == expected
    expect visit(add_account("cy", "collector"), on("03-04 06:00"), listed("refill")).status()
      == 201
    expect levels() == [capacity]
  })
}

test "a collector may record a refill that isn't whole rolls" {
  with_server(() => {
    sell_on(last_weekend)
    _ = set_planning(rolls_of(25))
    expect visit(add_account("cy", "collector"), on("03-04 06:00"), `{"20":8}`).status() == 201
    expect levels() == [30] and listed("refill") == `{}`
  })
}
