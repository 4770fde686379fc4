// Collectors never see what a box should hold, and can't work it out from what they do see.
import json
import server/scenarios
import server/two_worlds
import ../main { with_server }
import ./helpers/calls {
  Choices, add_account, add_people, add_station, count_box, packing_list, upload, visit,
}
import ./helpers/money { Few, Handful, cash_json, payment, short_changed }
import ./helpers/times { days_ago, minute }

with scenarios

// This finds each route by itself, including any that's added later. The two worlds have the same
// tubes, and differ in the notes and the overflow that went to the box.
test "nothing that a collector is sent depends on what's in a box" {
  set_time_limit(5m)
  two_worlds.run(with_server, worlds => {
    (north, (ann, auditor)) = (add_station(), add_people())
    _ = visit(ann, days_ago(9), `{"20":10}`)
    _ = upload(north, days_ago(3), [short_changed(1, days_ago(3), 50)])
    _ = worlds.secretly_either(
      owner: auditor,
      outsiders: [ann],
      () => upload(north, minute(9), [payment(2, minute(1), `{"20":1}`, price: 20)]),
      () => upload(north, minute(9), [
        payment(2, minute(1), `{"20":4,"500":3}`, price: 1580),
        payment(3, minute(7), `{"500":1}`, price: 500),
      ]),
    )

    id = visit(ann, minute(5), `{"50":1}`, "A").int_at("id")
    _ = count_box(auditor, id, `{"20":1}`)
    worlds.also_get(["/stations/1/packing-list?next_visit=2027-03-08"])
  })
}

// The 200s are never given as change in these tests, so once their tube is full, the rest overflow.
const small_tubes: Str = """
  [\{"denomination":20,"capacity":10},\{"denomination":50,"capacity":10},
  \{"denomination":200,"capacity":2}]
  """

// Here the secret is in days that the packing list replays. The worlds need the same change, and
// differ in their prices, their numbers of customers, each of their boxes and the auditor's count.
test "nothing that a collector is sent depends on the takings of past days" {
  set_time_limit(5m)
  two_worlds.run(with_server, worlds => {
    (north, (ann, auditor)) = (add_station(layout: small_tubes), add_people())
    _ = visit(ann, days_ago(9), `{"20":2,"200":2}`)
    id = visit(ann, days_ago(4, 30), `{}`, "A").int_at("id")
    _ = worlds.secretly_either(
      owner: auditor,
      outsiders: [ann],
      () => {
        _ = upload(north, minute(0), [
          payment(1, days_ago(4), `{"500":1}`, `{"20":1}`, 480),
          payment(2, days_ago(3), `{"20":1,"500":1}`, `{"20":2}`, 480),
        ])
        count_box(auditor, id, `{"500":1}`)
      },
      () => {
        _ = upload(north, minute(0), [
          payment(1, days_ago(4), `{"200":3,"2000":1}`, `{"20":1}`, 2580),
          payment(2, days_ago(4, 40), `{"500":2}`, price: 1000),
          payment(3, days_ago(3), `{"20":1,"1000":1}`, `{"20":2}`, 980),
          payment(4, days_ago(3, 1), `{"200":1}`, price: 200),
          payment(5, days_ago(2), `{"500":1}`, price: 500),  // Saturday
        ])
        count_box(auditor, id, `{"200":2}`)
      },
    )

    list = packing_list(ann, "2027-03-08")
    expect list.int_at("weekdays_replayed") == 2 and list.json_at("refill") == `{"20":6}`
    expect visit(ann, minute(5), `{"200":1}`, "B").text_at("code") == "awaiting_uploads"
    expect visit(ann, minute(0), `{"200":1}`, "B").text_at("code") == "over_capacity"
    expect visit(ann, minute(0), `{"20":6}`, "B").status() == 201
    worlds.also_get(["/stations/1/packing-list?next_visit=2027-04-01"])
  })
}

// ## Stations that differ only in their takings

type Errand =
  | sale(paid: Handful, tens_owed: Few, twenties_returned: Few, extra_notes: Few, extra_200s: Few)
  | round(twenties: Few, fifties: Few, takes_box: Bool)
  | overnight

type Errands = List<Errand> where it.size <= 14

// South charges more for each sale, and has customers who pay exactly. All of that goes to its box.
test "a collector is told the same of two stations, whatever more one has taken" (
  errands: Errands,
  drawn: Choices,
) {
  set_time_limit(5m)
  with_server(() => {
    north = add_station("North", layout: small_tubes)
    south = add_station("South", layout: small_tubes)
    ann = add_account("ann", "collector")
    var poor = List<Text>(), rich = List<Text>(), at = days_ago(21)
    for id in [1, 2] {
      expect visit(ann, at, `{"200":2}`, station_id: id).status() == 201
    }

    for step, errand in errands + [:round(1, 1, true)] {
      at += 1m
      match errand {
        :sale(paid, tens_owed, twenties_returned, extra_notes, extra_200s) => {
          (price, returned) =
            (paid.worth() + 500 - 10 * tens_owed, cash_json(twenties: twenties_returned))
          taken = cash_json(paid.twenties, paid.fifties, paid.five_hundreds + 1)
          more = json.object()
            .put("20", paid.twenties)
            .put("50", paid.fifties)
            .put("200", extra_200s)
            .put("500", paid.five_hundreds + 1 + extra_notes)
            .finish()
          extra = 200 * extra_200s + 500 * extra_notes
          poor.push(payment(poor.size + 1, at, taken, returned, price))
          rich.push(payment(rich.size + 1, at, more, returned, price + extra))
          for _ in 0..extra_notes {
            rich.push(payment(rich.size + 1, at, `{"1000":1}`, price: 1000))
          }
        }
        :round(twenties, fifties, takes_box) => {
          expect upload(north, at, poor).status() == 200 and upload(south, at, rich).status() == 200
          replies = [1, 2].map(id => {
            seal: Text? = if takes_box { "seal {step} of {id}" } else { none }
            reply = visit(ann, at, cash_json(twenties, fifties), seal, id)
            if reply.status() == 201 { "recorded" } else { reply.text_at("error") }
          })

          expect replies[0] == replies[1]
        }
        :overnight => at += 24h
      }
    }

    expect upload(north, minute(0), []).status() == 200
      and upload(south, minute(0), []).status() == 200
    for choices in [Choices {}, drawn] {
      for id in [1, 2] { choices.save(id) }
      for page in [
        "tubes", "packing-list?next_visit=2027-03-01", "packing-list?next_visit=2027-03-08",
      ] {
        reply = ann.get("/stations/1/{page}")
        expect reply.status() == 200 and ann.get("/stations/2/{page}").body == reply.body
      }
    }
  })
}
