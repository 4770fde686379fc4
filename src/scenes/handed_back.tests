// Money that's handed back: cancellations, spare notes, refunds and refused sales.
import server/scenarios
import ../cash
import ../customers { Customer }
import ../main { with_server }
import ./helpers/calls {
  Choices, add_account, add_people, add_station, admin, count_box, levels, listed, packing_list,
  stocked_station, upload, visit,
}
import ./helpers/money { Few, Handful, Tens, cash_json, payment, sale, short_changed }
import ./helpers/times { days_ago, friday, minute, on, thursday_afternoon }
import ./replay_model { after_change }

with scenarios

const three_tubes: Str = """
  [\{"denomination":20,"capacity":10},\{"denomination":50,"capacity":10},
  \{"denomination":200,"capacity":100}]
  """

// The coins in the three tubes, and the box as an auditor sees it.
data AfterFriday { tubes: List<Int>, box: Text = `{}`, unexplained: Text = `{}` }

// A new station is refilled, has these payments on Friday, and then has its box taken.
// A payment is its price, what it took and what it returned.
fn pay_last_friday(refill: Str, paid: [(Int, Str, Str)]) -> AfterFriday {
  (north, (ann, auditor)) = (add_station(layout: three_tubes), add_people())
  if refill != `{}` { expect visit(ann, days_ago(4), refill).status() == 201 }
  batch = List.filled_by(paid.size, i => {
    (price, taken, returned) = paid[i]
    payment(i + 1, days_ago(3, i), taken, returned, price)
  })

  expect upload(north, minute(0), batch).int_at("next_number") == paid.size + 1
  id = visit(ann, days_ago(2), `{}`, "A").int_at("id")
  report = auditor.get("/boxes/{id}")
  AfterFriday {
    tubes: levels(),
    box: report.json_at("expected"),
    unexplained: report.json_at("unexplained_change"),
  }
}

test "a canceled note isn't expected in the box, and makes no day to replay" {
  with_server(() => {
    expect pay_last_friday(`{}`, [(0, `{"500":1}`, `{"500":1}`)])
      == AfterFriday { tubes: [0, 0, 0] }
    expect count_box(add_account("bo", "auditor"), 1, `{}`).text_at("status") == "balanced"
    expect listed("refill lasts") == `{"20":10,"50":10,"200":100} null`
    expect listed("weekdays_replayed") == "0"
  })
}

test "coins that are all handed back leave a full tube full, at any price" {
  price = each(0, 60)
  with_server(() => {
    after = pay_last_friday(`{"20":10}`, [(price, `{"20":3}`, `{"20":3}`)])
    expect after == AfterFriday { tubes: [10, 0, 0] }
  })
}

test "a canceled note beside a sale leaves just the sale" {
  with_server(() => {
    after =
      pay_last_friday(`{"20":1}`, [(0, `{"2000":1}`, `{"2000":1}`), (30, `{"50":1}`, `{"20":1}`)])
    expect after == AfterFriday { tubes: [0, 1, 0] }
    expect listed("refill lasts") == `{"20":6} true`
  })
}

test "a spare note that's handed back in a sale isn't kept" {
  with_server(() => {
    after = pay_last_friday(`{"200":1}`, [(300, `{"500":2}`, `{"500":1,"200":1}`)])
    expect after == AfterFriday { tubes: [0, 0, 0], box: `{"500":1}` }
    expect listed("refill lasts") == `{"200":6} true`
  })
}

test "a refused sale keeps nothing, and is replayed with all that was put in" {
  with_server(() => {
    expect pay_last_friday(`{}`, [(300, `{"500":1}`, `{"500":1}`)])
      == AfterFriday { tubes: [0, 0, 0] }
    expect listed("refill lasts") == `{"200":6} true`
  })
}

test "a note that's refunded in coins is kept" {
  with_server(() => {
    after = pay_last_friday(`{"50":2,"200":2}`, [(0, `{"500":1}`, `{"50":2,"200":2}`)])
    expect after == AfterFriday { tubes: [0, 0, 0], box: `{"500":1}` }
    expect listed("refill lasts") == `{"20":5,"50":10,"200":12} true`
  })
}

test "a list doesn't plan for refunds that take nothing in" {
  with_server(() => {
    (north, _) = stocked_station(friday)
    var log = List<Text>()
    for day in ["03-01", "03-02", "03-03"] {
      log.push(sale(log.size + 1, on("{day} 08:00")))
      log.push(payment(log.size + 1, on("{day} 09:00"), `{}`, `{"20":10}`))
    }

    expect upload(north, on("03-05 00:00"), log).status() == 200
    expect levels() == [7] and listed("refill lasts") == `{} true`
  })
}

test "a note that's returned beyond those taken is unexplained, and doesn't come from the box" {
  with_server(() => {
    after = pay_last_friday(`{}`, [(500, `{"500":1}`, `{}`), (0, `{"500":1}`, `{"500":2}`)])
    expect after == AfterFriday { tubes: [0, 0, 0], box: `{"500":1}`, unexplained: `{"500":1}` }
    expect listed("refill lasts") == `{} true`
  })
}

test "in a sale, a coin overflows a full tube even if its like is given as change" {
  with_server(() => {
    after = pay_last_friday(`{"20":10}`, [(160, `{"20":1,"200":1}`, `{"20":3}`)])
    expect after == AfterFriday { tubes: [7, 0, 1], box: `{"20":1}` }
  })
}

test "days with only cancellations don't push real ones out of the latest 20" {
  with_server(() => {
    north = add_station()

    // The same cash can be written in more than one way.
    cancellations = List.filled_by(
      30,
      i => payment(i + 2, days_ago(30 - i), `{"20":1,"500":1}`, `{"500":1,"50":0,"20":1}`),
    )
    _ = upload(north, minute(0), [short_changed(1, days_ago(31), 50)] + cancellations)
    expect listed("weekdays_replayed") == "1"
    expect listed("refill lasts") == `{"50":6} true`
  })
}

// ## Notes that were refused

// There are five sales a day from Monday to Wednesday, and then a note for a price of 180.
test "a refused note is left out of a list only if full tubes couldn't have changed it" {
  (taken, returned, next_visit, expected) = each(
    (`{"5000":1}`, `{"5000":1}`, "2027-03-11", `{} true null 3`),
    (`{"2000":1}`, `{"2000":1}`, "2027-03-04", `{"20":11} true null 3`),
    (`{"5000":1}`, `{}`, "2027-03-11", `{} false "2027-03-04" 3`),
  )

  with_server(() => {
    (north, _) = stocked_station(thursday_afternoon, twenties: 100)
    sales = List.filled_by(15, i => sale(i + 1, on("03-01 08:00") + 24h * (i / 5) + 1m * (i % 5)))
    note = payment(16, on("03-03 12:00"), taken, returned, 180)
    expect upload(north, on("03-04 00:00"), sales + [note]).status() == 200
    expect listed("refill lasts runs_out_on weekdays_replayed", next_visit) == expected
  })
}

test "a day with only a note that nothing could change is still a day to replay" {
  with_server(() => {
    (north, _) = stocked_station(thursday_afternoon, twenties: 1)
    note = payment(2, on("03-02 12:00"), `{"5000":1}`, `{"5000":1}`, 180)
    expect upload(north, on("03-04 00:00"), [sale(1, on("03-01 08:00")), note]).status() == 200
    expect listed("refill lasts weekdays_replayed") == `{"20":3} true 2`
  })
}

// Each has a day to themselves, so each run has one of them. The tubes are empty.
test "refused customers never make a list fail, and it has change for all who could be given any" (
  refused: [(Handful, Tens); 4],
) {
  set_time_limit(5m)
  var log = List<Text>(), customers = List<Customer>()
  for (coins, tens) in refused {
    held = Handful { ..coins, five_hundreds: 2 }
    price = held.worth() - 10 * tens
    log.push(payment(log.size + 1, days_ago(7 - log.size), held.json(), held.json(), price))
    customers.push(Customer { coins: [coins.twenties, coins.fifties], change_due: 10 * tens })
  }

  with_server(() => {
    expect upload(add_station(), on("03-01 00:00"), log).status() == 200
    expect listed("lasts weekdays_replayed", "2027-03-01") == "true 4"
    refill = cash.of(listed("refill", "2027-03-01"))
    for customer in customers.filter(one => after_change([10, 10], one) is not none) {
      expect after_change([refill.count(20), refill.count(50)], customer) is not none
    }
  })
}

// ## Packing lists with and without money that's handed back

type Passerby =
  | buys(paid: Handful, tens_owed: Few, spare_notes: Few)
  | is_refused(paid: Handful)  // with one more note, which the price needs
  | cancels(Handful, has_ticket_price: Bool)
  | next_day

type Passersby = List<Passerby> where it.size <= 14

// Both stations have the same sales, and keep the same coins. But only South has cancellations, and
// only South hands any notes back.
test "money that's handed back changes no packing list" (passersby: Passersby, drawn: Choices) {
  set_time_limit(5m)
  with_server(() => {
    north = add_station("North", layout: three_tubes)
    south = add_station("South", layout: three_tubes)
    var plain = List<Text>(), noisy = List<Text>(), at = days_ago(21)
    for passerby in passersby {
      match passerby {
        :buys(paid, tens_owed, spare_notes) => {
          price = max(paid.worth() - 10 * tens_owed, 0)
          taken = cash_json(paid.twenties, paid.fifties, paid.five_hundreds + spare_notes)
          plain.push(payment(plain.size + 1, at, paid.json(), `{}`, price))
          noisy.push(
            payment(noisy.size + 1, at, taken, cash_json(five_hundreds: spare_notes), price)
          )
        }
        :is_refused(paid) => {
          (price, notes) = (paid.worth() + 300, paid.five_hundreds + 1)
          taken = cash_json(paid.twenties, paid.fifties, five_hundreds: notes)
          plain.push(payment(plain.size + 1, at, taken, `{}`, price))
          noisy.push(payment(noisy.size + 1, at, taken, cash_json(five_hundreds: notes), price))
        }
        :cancels(coins, has_ticket_price) => {
          price = if has_ticket_price { coins.worth() + 10 } else { 0 }
          noisy.push(payment(noisy.size + 1, at, coins.json(), coins.json(), price))
        }
        :next_day => at += 24h
      }
    }

    expect upload(north, minute(0), plain).status() == 200
    expect upload(south, minute(0), noisy).status() == 200
    for (choices, next_visit) in [
      (Choices {}, "2027-03-01"),
      (Choices {}, "2027-03-08"),
      (drawn, "2027-03-08"),
    ] {
      for id in [1, 2] { choices.save(id) }
      list = packing_list(admin(), next_visit, station_id: 1)
      expect list.status() == 200
      expect packing_list(admin(), next_visit, station_id: 2).body == list.body
    }
  })
}
