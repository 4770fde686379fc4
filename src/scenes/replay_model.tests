// Compares the days to replay, and each list's verdicts, with a plain model. Only the unrounded
// refill comes from the planner. The model works out the rest for itself.
import json
import time
import server/scenarios { Reply }
import ../calendar { WallTime }
import ../cash { Cash }
import ../customers { Customer }
import ../history { Day, History }
import ../main { with_server }
import ../planner
import ../tubes
import ../unservable { without_unservable }
import ./helpers/calls { Choices, add_station, admin, levels, packing_list, upload }
import ./helpers/money { Few, Handful, Tens, cash_json, payment }
import ./helpers/stored { replayed_history }
import ./helpers/times { DayCount, days_ago }

with scenarios

// ## The model

// Gives as many 50s as work out.
pub fn after_change(held: [Int; 2], customer: Customer) -> [Int; 2]? {
  (twenties, fifties) = (min(held[0] + customer.coins[0], 10), min(held[1] + customer.coins[1], 10))
  for given in reverse 0..=fifties {
    rest = customer.change_due - 50 * given
    if 0 <= rest <= 20 * twenties and rest % 20 == 0 {
      return [twenties - rest / 20, fifties - given]
    }
  }

  none
}

// `hour` counts from midnight on a Monday, by the station's clock.
data ModelPayment { hour: Int, taken: Handful, returned: Handful, price: Size }

// It's 0 for a weekday, 1 for a Saturday and 2 for a Sunday. Day 0 is a Monday.
fn kind_of(day: Int) -> Int { max(day % 7 - 4, 0) }

fn days_to_replay(paid: [ModelPayment], uploaded_hour: Int, kind: Int) -> List<Day> {
  var days = List<Day>()
  for day in 0..uploaded_hour / 24 {
    var customers = List<Customer>(), has_payments = false
    for one in paid {
      is_short = one.taken.worth() < one.price
      price = if is_short { max(one.taken.worth() - one.returned.worth(), 0) } else { one.price }
      is_canceled = price == 0 and one.taken == one.returned
      if one.hour / 24 != day or is_canceled { continue }
      has_payments = true
      kept = one.taken.worth() - 500 * min(one.taken.five_hundreds, one.returned.five_hundreds)
      customer = Customer {
        coins: [one.taken.twenties, one.taken.fifties],
        change_due: if kept >= price { kept - price } else { one.taken.worth() - price },
        time_of_day: 1h * (one.hour % 24),
        got_all_back: one.taken == one.returned,
      }

      if one.taken == one.returned and after_change([10, 10], customer) is none { continue }
      customers.push(customer)
    }

    if kind_of(day) == kind and has_payments { days.push(customers) }
  }

  copy days.last_items(if kind == 0 { 20 } else { 4 })
}

// `refusals` has the day of each customer who got no change.
data ModelRuns { refusals: List<Int> = [], shortfall: Int = 0 }

fn ModelRuns.rank(self) -> (Int, Int) { (@refusals.size, @shortfall) }

// `past` has the days of each kind, and `days` are those that are played.
data ModelPlan { past: List<List<Day>>, days: List<Int>, uploaded_hour: Int }

// `start` has the 20s and 50s in tubes that hold 10.
fn play_runs(start: [Int; 2], reserve: [Few; 2], plan: ModelPlan) -> ModelRuns {
  var runs = ModelRuns {}
  for run in 0..(plan.past.map(kind => kind.size).max() else 0) {
    var held = start, seen: List<[Int; 2]> = [start]
    for i, day in plan.days {
      choices = plan.past[kind_of(day)]
      turn = run + plan.days[..i].count(earlier => kind_of(earlier) == kind_of(day))
      customers = choices[turn % choices.size]
      first_later = customers.find_where(one => one.time_of_day > 1h * (plan.uploaded_hour % 24))
      for n in 0..=customers.size {
        if day == plan.uploaded_hour / 24 and n == (first_later else customers.size) {
          held = [min(held[0], start[0]), min(held[1], start[1])]
        }

        match after_change(held, customers.get(n) else break) {
          some(left) => held = left
          none => runs.refusals.push(day)
        }

        seen.push(held)
      }
    }

    for tube in 0..2 {
      for coin in 1..=reserve[tube] {
        if seen.any(level => level[tube] < coin) { runs.shortfall += 1 }
      }
    }
  }

  runs
}

// Adds one coin at a time, until they make whole rolls or the tube is full.
fn in_rolls(chosen: Int, roll_size: Few, held: Int) -> Int {
  var count = chosen
  while roll_size > 0 and count % roll_size != 0 and held + count < 10 { count += 1 }
  count
}

// ## Comparing the server with it

// Counts from some weeks before the scene, in Honolulu, which is always ten hours behind UTC.
fn honolulu_hour(weeks_ago: Int, hour: Int) -> Moment { days_ago(7 * weeks_ago, 120) + 1h * hour }

fn honolulu_date(weeks_ago: Int, day: Int) -> time.Date {
  time.date(honolulu_hour(weeks_ago, 24 * day))
}

// The same cash as `Handful.json` gives, but largest first and with its zeros.
fn respelled(money: Handful) -> Text {
  json.object()
    .put("500", money.five_hundreds)
    .put("50", money.fifties)
    .put("20", money.twenties)
    .finish()
}

// `chosen` has the 20s and 50s before they're rounded.
fn expect_list(
  list: Reply,
  chosen: [Size],
  reserve: [Few; 2],
  plan: ModelPlan,
  date_of: fn(Int) -> time.Date,
) {
  ModelPlan { past, days, .. } = plan
  [twenties, fifties] = levels() else panic("it has two tubes")
  refill = cash.of(list.json_at("refill"))
  refilled = [twenties + refill.count(20), fifties + refill.count(50)]
  verdict = ["lasts", "keeps_reserve", "runs_out_on"].map(name => list.json_at(name))
  replayed = (list.int_at("weekdays_replayed"), list.int_at("weekend_days_replayed"))
  if past[0].is_empty() or days.any(day => past[kind_of(day)].is_empty()) {
    expect refilled == [10, 10] and verdict == ["null", "null", "null"] and replayed == (0, 0)
    return
  }

  runs = play_runs(refilled, reserve, plan)
  runs_out_on = json.encode(runs.refusals.min().map(day => date_of(day)))
  expect verdict == ["{runs.refusals.is_empty()}", "{runs.shortfall == 0}", runs_out_on]
  expect replayed == (past[0].size, past[1].size + past[2].size)

  unrounded = play_runs([twenties + chosen[0], fifties + chosen[1]], reserve, plan)
  for other in [[10, 10], [twenties, fifties]] {
    expect unrounded.rank() <= play_runs(other, reserve, plan).rank()
  }
}

type Arrival =
  | pays(taken: Handful, returned: Handful, tens_owed: Few)
  | falls_short(taken: Handful, returned: Handful, short: Few)
  | gets_all_back(Handful, price: Few)  // a cancellation, if the price is 0 or more than the coins
  | is_refused(Handful, tens_owed: Tens)
  | hours_pass(Few)
  | days_pass(Few)
  | steady_fortnight

type Arrivals = List<Arrival> where it.size <= 14

const no_money = Handful { twenties: 0, fifties: 0, five_hundreds: 0 }
const one_note = Handful { ..no_money, five_hundreds: 1 }

test "the replay has the model's days and customers, in order, and the list has its verdict" (
  arrivals: Arrivals,
  lag: Few,
  drawn: Choices,
  days_ahead: DayCount,
) {
  set_time_limit(5m)
  var paid = List<ModelPayment>(), hour = 0
  for arrival in arrivals {
    match arrival {
      :pays(taken, returned, tens_owed) => {
        price = max(taken.worth() - 10 * tens_owed, 0)
        paid.push(ModelPayment { hour, taken, returned, price })
      }
      :falls_short(taken, returned, short) => {
        paid.push(ModelPayment { hour, taken, returned, price: taken.worth() + 1 + short })
      }
      :gets_all_back(coins, price) => {
        paid.push(ModelPayment { hour, taken: coins, returned: coins, price: price.pow(4) })
      }
      :is_refused(coins, tens_owed) => {
        price = max(coins.worth() - 10 * tens_owed, 0)
        paid.push(ModelPayment { hour, taken: coins, returned: coins, price })
      }
      :hours_pass(hours) => hour += 4 * hours
      :days_pass(days) => hour += 24 * days
      :steady_fortnight => for day in 0..14 {
        paid.push(ModelPayment { hour, taken: one_note, returned: no_money, price: 500 - 10 * day })
        hour += 24
      }
    }
  }

  with_server(() => {
    (north, uploaded_hour) = (add_station(time_zone: "Pacific/Honolulu"), hour + 4 * lag)

    // The last upload is in the week that's just ending there.
    weeks_ago = uploaded_hour / (7 * 24) + 1
    today = 7 * weeks_ago - 1

    batch = List.filled_by(paid.size, i => {
      ModelPayment { hour: at, taken, returned, price } = paid[i]
      payment(i + 1, honolulu_hour(weeks_ago, at), taken.json(), respelled(returned), price)
    })

    expect upload(north, honolulu_hour(weeks_ago, uploaded_hour), batch).status() == 200
    [twenties, fifties] = levels() else panic("it has two tubes")
    now = tubes.holding([(20, twenties), (50, fifties)], capacity: 10)
    for (choices, ahead) in [
      (Choices {}, 5),
      (Choices { ..drawn, roll_sizes: [0, 0] }, days_ahead),
      (drawn, days_ahead),
    ] {
      choices.save()
      is_played = [true, choices.saturdays, choices.sundays]
      past: List<List<Day>> = [0, 1, 2].map(kind => {
        if is_played[kind] { days_to_replay(paid, uploaded_hour, kind) } else { [] }
      })

      model = History {
        weekdays: past[0],
        saturdays: past[1],
        sundays: past[2],
        uploaded_through: WallTime {
          date: honolulu_date(weeks_ago, uploaded_hour / 24),
          time_of_day: 1h * (uploaded_hour % 24),
        },
      }

      expect without_unservable(replayed_history(now), now) == model

      var days = List<Int>()
      for day in uploaded_hour / 24..=today + ahead {
        if is_played[kind_of(day)] { days.push(day) }
      }

      reserve = cash.of(cash_json(twenties: choices.reserve[0], fifties: choices.reserve[1]))
      dates = days.map(day => honolulu_date(weeks_ago, day))
      chosen = planner.plan(now, reserve, Cash.none(), model, dates).refill
      rounded = [0, 1].map(i => in_rolls(chosen[i], choices.roll_sizes[i], now[i].coins))

      list = packing_list(admin(), "{honolulu_date(weeks_ago, today + ahead)}")
      expect list.json_at("refill") == cash_json(twenties: rounded[0], fifties: rounded[1])
      plan = ModelPlan { past, days, uploaded_hour }
      expect_list(list, chosen, choices.reserve, plan, day => honolulu_date(weeks_ago, day))
    }
  })
}
