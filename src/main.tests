// Starts the real server beside an empty database, on a simulated network and clock. The tests that
// call it are in scenes/, a file for each subject, and what they share is in scenes/helpers/.
import json
import time
import server/db { Schema }
import server/scenarios { Reply }
import server/test_db
import ./calendar { WallTime }
import ./cash { Cash }
import ./planner
import ./replay { Customer, Day, History }
import ./scenes/helpers/calls {
  Choices, add_account, add_people, add_station, admin, count_box, levels, listed, packing_list,
  stocked_station, upload, visit,
}
import ./scenes/helpers/money { Few, Handful, Tens, cash_json, payment, sale, short_changed }
import ./scenes/helpers/stored { replayed_history }
import ./scenes/helpers/times { DayCount, days_ago, minute, on, thursday_afternoon }
import ./tubes

with scenarios

pub const admin_token: Str = "the admin's token for tests"

pub fn with_server(scene: fn()) {
  test_db.run(main, database.Migrations.steps, settings: ["ADMIN_TOKEN={admin_token}"], scene)
}

// ## Money that's handed back

const three_tubes: Str = """
  [\{"denomination":20,"capacity":10},\{"denomination":50,"capacity":10},
  \{"denomination":200,"capacity":100}]
  """

// The coins in the three tubes, and the box as an auditor sees it.
data AfterFriday { tubes: List<Int>, box: Text = `{}`, unexplained: Text = `{}` }

// A new station is refilled, has these payments on Friday, and then has its box taken.
// A payment is its price, what it took and what it returned.
fn play_friday(refill: Str, paid: [(Int, Str, Str)]) -> AfterFriday {
  (north, (ann, auditor)) = (add_station(layout: three_tubes), add_people())
  if refill != `{}` { expect visit(ann, days_ago(4), refill).status() == 201 }
  batch = List.filled_by(paid.size, i => {
    (price, taken, returned) = paid[i]
    payment(i + 1, days_ago(3, i), taken, returned, price)
  })

  expect upload(north, minute(0), batch).int_at("next_number") == paid.size + 1
  id = visit(ann, days_ago(2), `{}`, "A").int_at("id")
  report = auditor.get("/boxes/{id}")
  AfterFriday {
    tubes: levels(),
    box: report.json_at("expected"),
    unexplained: report.json_at("unexplained_change"),
  }
}

test "a canceled note isn't expected in the box, and makes no day to replay" {
  with_server(() => {
    expect play_friday(`{}`, [(0, `{"500":1}`, `{"500":1}`)]) == AfterFriday { tubes: [0, 0, 0] }
    expect count_box(add_account("bo", "auditor"), 1, `{}`).text_at("status") == "balanced"
    expect listed("refill lasts") == `{"20":10,"50":10,"200":100} null`
    expect listed("weekdays_replayed") == "0"
  })
}

test "coins that are all handed back leave a full tube full, at any price" {
  price = each(0, 60)
  with_server(() => {
    after = play_friday(`{"20":10}`, [(price, `{"20":3}`, `{"20":3}`)])
    expect after == AfterFriday { tubes: [10, 0, 0] }
  })
}

test "a canceled note beside a sale leaves just the sale" {
  with_server(() => {
    after = play_friday(`{"20":1}`, [(0, `{"2000":1}`, `{"2000":1}`), (30, `{"50":1}`, `{"20":1}`)])
    expect after == AfterFriday { tubes: [0, 1, 0] }
    expect listed("refill lasts") == `{"20":6} true`
  })
}

test "a spare note that's handed back in a sale isn't kept" {
  with_server(() => {
    after = play_friday(`{"200":1}`, [(300, `{"500":2}`, `{"500":1,"200":1}`)])
    expect after == AfterFriday { tubes: [0, 0, 0], box: `{"500":1}` }
    expect listed("refill lasts") == `{"200":6} true`
  })
}

test "a refused sale keeps nothing, and is replayed with all that was put in" {
  with_server(() => {
    expect play_friday(`{}`, [(300, `{"500":1}`, `{"500":1}`)]) == AfterFriday { tubes: [0, 0, 0] }
    expect listed("refill lasts") == `{"200":6} true`
  })
}

test "a note that's refunded in coins is kept" {
  with_server(() => {
    after = play_friday(`{"50":2,"200":2}`, [(0, `{"500":1}`, `{"50":2,"200":2}`)])
    expect after == AfterFriday { tubes: [0, 0, 0], box: `{"500":1}` }
    expect listed("refill lasts") == `{"20":5,"50":10,"200":12} true`
  })
}

test "a note that's returned beyond those taken is unexplained, and doesn't come from the box" {
  with_server(() => {
    after = play_friday(`{}`, [(500, `{"500":1}`, `{}`), (0, `{"500":1}`, `{"500":2}`)])
    expect after == AfterFriday { tubes: [0, 0, 0], box: `{"500":1}`, unexplained: `{"500":1}` }
    expect listed("refill lasts") == `{} true`
  })
}

test "in a sale, a coin overflows a full tube even if its like is given as change" {
  with_server(() => {
    after = play_friday(`{"20":10}`, [(160, `{"20":1,"200":1}`, `{"20":3}`)])
    expect after == AfterFriday { tubes: [7, 0, 1], box: `{"20":1}` }
  })
}

test "days with only cancellations don't push real ones out of the latest 20" {
  with_server(() => {
    north = add_station()

    // The same cash can be written in more than one way.
    cancellations = List.filled_by(
      30,
      i => payment(i + 2, days_ago(30 - i), `{"20":1,"500":1}`, `{"500":1,"50":0,"20":1}`),
    )
    _ = upload(north, minute(0), [short_changed(1, days_ago(31), 50)] + cancellations)
    expect listed("weekdays_replayed") == "1"
    expect listed("refill lasts") == `{"50":6} true`
  })
}

// ## Notes that were refused

// There are five sales a day from Monday to Wednesday, and then a note for a price of 180.
test "a refused note is left out of a list only if full tubes couldn't have changed it" {
  (taken, returned, next_visit, expected) = each(
    (`{"5000":1}`, `{"5000":1}`, "2027-03-11", `{} true null 3`),
    (`{"2000":1}`, `{"2000":1}`, "2027-03-04", `{"20":11} true null 3`),
    (`{"5000":1}`, `{}`, "2027-03-11", `{} false "2027-03-04" 3`),
  )

  with_server(() => {
    (north, _) = stocked_station(thursday_afternoon, twenties: 100)
    sales = List.filled_by(15, i => sale(i + 1, on("03-01 08:00") + 24h * (i / 5) + 1m * (i % 5)))
    note = payment(16, on("03-03 12:00"), taken, returned, 180)
    expect upload(north, on("03-04 00:00"), sales + [note]).status() == 200
    expect listed("refill lasts runs_out_on weekdays_replayed", next_visit) == expected
  })
}

test "a day with only a note that nothing could change is still a day to replay" {
  with_server(() => {
    (north, _) = stocked_station(thursday_afternoon, twenties: 1)
    note = payment(2, on("03-02 12:00"), `{"5000":1}`, `{"5000":1}`, 180)
    expect upload(north, on("03-04 00:00"), [sale(1, on("03-01 08:00")), note]).status() == 200
    expect listed("refill lasts weekdays_replayed") == `{"20":3} true 2`
  })
}

// Each has a day to themselves, so each run has one of them. The tubes are empty.
test "refused customers never make a list fail, and it has change for all who could be given any" (
  refused: [(Handful, Tens); 4],
) {
  set_time_limit(5m)
  var log = List<Text>(), customers = List<Customer>()
  for (coins, tens) in refused {
    held = Handful { ..coins, five_hundreds: 2 }
    price = held.worth() - 10 * tens
    log.push(payment(log.size + 1, days_ago(7 - log.size), held.json(), held.json(), price))
    customers.push(Customer { coins: [coins.twenties, coins.fifties], change_due: 10 * tens })
  }

  with_server(() => {
    expect upload(add_station(), on("03-01 00:00"), log).status() == 200
    expect listed("lasts weekdays_replayed", "2027-03-01") == "true 4"
    refill = cash.of(listed("refill", "2027-03-01"))
    for customer in customers.filter(one => after_change([10, 10], one) is not none) {
      expect after_change([refill.count(20), refill.count(50)], customer) is not none
    }
  })
}

// ## Packing lists with and without money that's handed back

type Passerby =
  | buys(paid: Handful, tens_owed: Few, spare_notes: Few)
  | is_refused(paid: Handful)  // with one more note, which the price needs
  | cancels(Handful, has_ticket_price: Bool)
  | next_day

type Passersby = List<Passerby> where it.size <= 14

// Both stations have the same sales, and keep the same coins. But only South has cancellations, and
// only South hands any notes back.
test "money that's handed back changes no packing list" (passersby: Passersby, drawn: Choices) {
  set_time_limit(5m)
  with_server(() => {
    north = add_station("North", layout: three_tubes)
    south = add_station("South", layout: three_tubes)
    var plain = List<Text>(), noisy = List<Text>(), at = days_ago(21)
    for passerby in passersby {
      match passerby {
        :buys(paid, tens_owed, spare_notes) => {
          price = max(paid.worth() - 10 * tens_owed, 0)
          taken = cash_json(paid.twenties, paid.fifties, paid.five_hundreds + spare_notes)
          plain.push(payment(plain.size + 1, at, paid.json(), `{}`, price))
          noisy.push(
            payment(noisy.size + 1, at, taken, cash_json(five_hundreds: spare_notes), price)
          )
        }
        :is_refused(paid) => {
          (price, notes) = (paid.worth() + 300, paid.five_hundreds + 1)
          taken = cash_json(paid.twenties, paid.fifties, five_hundreds: notes)
          plain.push(payment(plain.size + 1, at, taken, `{}`, price))
          noisy.push(payment(noisy.size + 1, at, taken, cash_json(five_hundreds: notes), price))
        }
        :cancels(coins, has_ticket_price) => {
          price = if has_ticket_price { coins.worth() + 10 } else { 0 }
          noisy.push(payment(noisy.size + 1, at, coins.json(), coins.json(), price))
        }
        :next_day => at += 24h
      }
    }

    expect upload(north, minute(0), plain).status() == 200
    expect upload(south, minute(0), noisy).status() == 200
    for (choices, next_visit) in [
      (Choices {}, "2027-03-01"),
      (Choices {}, "2027-03-08"),
      (drawn, "2027-03-08"),
    ] {
      for id in [1, 2] { choices.save(id) }
      list = packing_list(admin(), next_visit, station_id: 1)
      expect list.status() == 200
      expect packing_list(admin(), next_visit, station_id: 2).body == list.body
    }
  })
}

// ## The days to replay against a plain model

type Arrival =
  | pays(taken: Handful, returned: Handful, tens_owed: Few)
  | falls_short(taken: Handful, returned: Handful, short: Few)
  | gets_all_back(Handful, price: Few)  // a cancellation, if the price is 0 or more than the coins
  | is_refused(Handful, tens_owed: Tens)
  | hours_pass(Few)
  | days_pass(Few)
  | steady_fortnight

type Arrivals = List<Arrival> where it.size <= 14

const no_money = Handful { twenties: 0, fifties: 0, five_hundreds: 0 }
const one_note = Handful { ..no_money, five_hundreds: 1 }

// `hour` counts from midnight on a Monday, by the station's clock.
data ModelPayment { hour: Int, taken: Handful, returned: Handful, price: Size }

// Counts from some weeks before the scene, in Honolulu, which is always ten hours behind UTC.
fn honolulu_hour(weeks_ago: Int, hour: Int) -> Moment { days_ago(7 * weeks_ago, 120) + 1h * hour }

fn honolulu_date(weeks_ago: Int, day: Int) -> time.Date {
  time.date(honolulu_hour(weeks_ago, 24 * day))
}

// The same cash as `Handful.json` gives, but largest first and with its zeros.
fn respelled(money: Handful) -> Text {
  json.object()
    .put("500", money.five_hundreds)
    .put("50", money.fifties)
    .put("20", money.twenties)
    .finish()
}

// It's 0 for a weekday, 1 for a Saturday and 2 for a Sunday. Day 0 is a Monday.
fn kind_of(day: Int) -> Int { max(day % 7 - 4, 0) }

fn days_to_replay(paid: [ModelPayment], uploaded_hour: Int, kind: Int) -> List<Day> {
  var days = List<Day>()
  for day in 0..uploaded_hour / 24 {
    var customers = List<Customer>(), has_payments = false
    for one in paid {
      is_short = one.taken.worth() < one.price
      price = if is_short { max(one.taken.worth() - one.returned.worth(), 0) } else { one.price }
      is_canceled = price == 0 and one.taken == one.returned
      if one.hour / 24 != day or is_canceled { continue }
      has_payments = true
      kept = one.taken.worth() - 500 * min(one.taken.five_hundreds, one.returned.five_hundreds)
      customer = Customer {
        coins: [one.taken.twenties, one.taken.fifties],
        change_due: if kept >= price { kept - price } else { one.taken.worth() - price },
        time_of_day: 1h * (one.hour % 24),
        was_refused: one.taken == one.returned,
      }

      if one.taken == one.returned and after_change([10, 10], customer) is none { continue }
      customers.push(customer)
    }

    if kind_of(day) == kind and has_payments { days.push(customers) }
  }

  copy days.last_items(if kind == 0 { 20 } else { 4 })
}

// `refusals` has the day of each customer who got no change.
data ModelRuns { refusals: List<Int> = [], shortfall: Int = 0 }

fn ModelRuns.rank(self) -> (Int, Int) { (@refusals.size, @shortfall) }

// `past` has the days of each kind, and `days` are those that are played.
data ModelPlan { past: List<List<Day>>, days: List<Int>, uploaded_hour: Int }

// `start` has the 20s and 50s in tubes that hold 10.
fn play_runs(start: [Int; 2], reserve: [Few; 2], plan: ModelPlan) -> ModelRuns {
  var runs = ModelRuns {}
  for run in 0..(plan.past.map(kind => kind.size).max() else 0) {
    var held = start, seen: List<[Int; 2]> = [start]
    for i, day in plan.days {
      choices = plan.past[kind_of(day)]
      turn = run + plan.days[..i].count(earlier => kind_of(earlier) == kind_of(day))
      customers = choices[turn % choices.size]
      first_later = customers.find_where(one => one.time_of_day > 1h * (plan.uploaded_hour % 24))
      for n in 0..=customers.size {
        if day == plan.uploaded_hour / 24 and n == (first_later else customers.size) {
          held = [min(held[0], start[0]), min(held[1], start[1])]
        }

        match after_change(held, customers.get(n) else break) {
          some(left) => held = left
          none => runs.refusals.push(day)
        }

        seen.push(held)
      }
    }

    for tube in 0..2 {
      for coin in 1..=reserve[tube] {
        if seen.any(level => level[tube] < coin) { runs.shortfall += 1 }
      }
    }
  }

  runs
}

// Gives as many 50s as work out.
fn after_change(held: [Int; 2], customer: Customer) -> [Int; 2]? {
  (twenties, fifties) = (min(held[0] + customer.coins[0], 10), min(held[1] + customer.coins[1], 10))
  for given in reverse 0..=fifties {
    rest = customer.change_due - 50 * given
    if 0 <= rest <= 20 * twenties and rest % 20 == 0 {
      return [twenties - rest / 20, fifties - given]
    }
  }

  none
}

// Adds one coin at a time, until they make whole rolls or the tube is full.
fn in_rolls(chosen: Int, roll_size: Few, held: Int) -> Int {
  var count = chosen
  while roll_size > 0 and count % roll_size != 0 and held + count < 10 { count += 1 }
  count
}

// `chosen` has the 20s and 50s before they're rounded.
fn expect_list(
  list: Reply,
  chosen: [Size],
  reserve: [Few; 2],
  plan: ModelPlan,
  date_of: fn(Int) -> time.Date,
) {
  ModelPlan { past, days, .. } = plan
  [twenties, fifties] = levels() else panic("it has two tubes")
  refill = cash.of(list.json_at("refill"))
  refilled = [twenties + refill.count(20), fifties + refill.count(50)]
  verdict = ["lasts", "keeps_reserve", "runs_out_on"].map(name => list.json_at(name))
  replayed = (list.int_at("weekdays_replayed"), list.int_at("weekend_days_replayed"))
  if past[0].is_empty() or days.any(day => past[kind_of(day)].is_empty()) {
    expect refilled == [10, 10] and verdict == ["null", "null", "null"] and replayed == (0, 0)
    return
  }

  runs = play_runs(refilled, reserve, plan)
  runs_out_on = json.encode(runs.refusals.min().map(day => date_of(day)))
  expect verdict == ["{runs.refusals.is_empty()}", "{runs.shortfall == 0}", runs_out_on]
  expect replayed == (past[0].size, past[1].size + past[2].size)

  unrounded = play_runs([twenties + chosen[0], fifties + chosen[1]], reserve, plan)
  for other in [[10, 10], [twenties, fifties]] {
    expect unrounded.rank() <= play_runs(other, reserve, plan).rank()
  }
}

test "the replay has the model's days and customers, in order, and the list has its verdict" (
  arrivals: Arrivals,
  lag: Few,
  drawn: Choices,
  days_ahead: DayCount,
) {
  set_time_limit(5m)
  var paid = List<ModelPayment>(), hour = 0
  for arrival in arrivals {
    match arrival {
      :pays(taken, returned, tens_owed) => {
        price = max(taken.worth() - 10 * tens_owed, 0)
        paid.push(ModelPayment { hour, taken, returned, price })
      }
      :falls_short(taken, returned, short) => {
        paid.push(ModelPayment { hour, taken, returned, price: taken.worth() + 1 + short })
      }
      :gets_all_back(coins, price) => {
        paid.push(ModelPayment { hour, taken: coins, returned: coins, price: price.pow(4) })
      }
      :is_refused(coins, tens_owed) => {
        price = max(coins.worth() - 10 * tens_owed, 0)
        paid.push(ModelPayment { hour, taken: coins, returned: coins, price })
      }
      :hours_pass(hours) => hour += 4 * hours
      :days_pass(days) => hour += 24 * days
      :steady_fortnight => for day in 0..14 {
        paid.push(ModelPayment { hour, taken: one_note, returned: no_money, price: 500 - 10 * day })
        hour += 24
      }
    }
  }

  with_server(() => {
    (north, uploaded_hour) = (add_station(time_zone: "Pacific/Honolulu"), hour + 4 * lag)

    // The last upload is in the week that's just ending there.
    weeks_ago = uploaded_hour / (7 * 24) + 1
    today = 7 * weeks_ago - 1

    batch = List.filled_by(paid.size, i => {
      ModelPayment { hour: at, taken, returned, price } = paid[i]
      payment(i + 1, honolulu_hour(weeks_ago, at), taken.json(), respelled(returned), price)
    })

    expect upload(north, honolulu_hour(weeks_ago, uploaded_hour), batch).status() == 200
    [twenties, fifties] = levels() else panic("it has two tubes")
    now = tubes.holding([(20, twenties), (50, fifties)], capacity: 10)
    for (choices, ahead) in [
      (Choices {}, 5),
      (Choices { ..drawn, roll_sizes: [0, 0] }, days_ahead),
      (drawn, days_ahead),
    ] {
      choices.save()
      is_played = [true, choices.saturdays, choices.sundays]
      past: List<List<Day>> = [0, 1, 2].map(kind => {
        if is_played[kind] { days_to_replay(paid, uploaded_hour, kind) } else { [] }
      })

      model = History {
        weekdays: past[0],
        saturdays: past[1],
        sundays: past[2],
        uploaded_through: WallTime {
          date: honolulu_date(weeks_ago, uploaded_hour / 24),
          time_of_day: 1h * (uploaded_hour % 24),
        },
      }

      expect replayed_history(now).without_unservable(now) == model

      var days = List<Int>()
      for day in uploaded_hour / 24..=today + ahead {
        if is_played[kind_of(day)] { days.push(day) }
      }

      reserve = cash.of(cash_json(twenties: choices.reserve[0], fifties: choices.reserve[1]))
      dates = days.map(day => honolulu_date(weeks_ago, day))
      chosen = planner.plan(now, reserve, Cash.none(), model, dates).refill
      rounded = [0, 1].map(i => in_rolls(chosen[i], choices.roll_sizes[i], now[i].coins))

      list = packing_list(admin(), "{honolulu_date(weeks_ago, today + ahead)}")
      expect list.json_at("refill") == cash_json(twenties: rounded[0], fifties: rounded[1])
      plan = ModelPlan { past, days, uploaded_hour }
      expect_list(list, chosen, choices.reserve, plan, day => honolulu_date(weeks_ago, day))
    }
  })
}
