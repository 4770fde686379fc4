// Adding stations, and keeping each one's records apart.
import server/scenarios { anonymous }
import ../main { with_server }
import ./helpers/calls {
  add_people, add_station, admin, count_box, expected_in, levels, new_station, packing_list,
  tubes_for, upload, usual_tubes, visit,
}
import ./helpers/money { payment, short_changed, twenty }
import ./helpers/times { days_ago, minute }

with scenarios

test "a manager adds a station, under a name of its own" {
  with_server(() => {
    expect anonymous().post("/stations", new_station("North")).status() == 401
    expect admin().post("/stations", new_station("North")).json_at("tubes") == usual_tubes
    expect admin().post("/stations", new_station("North")).text_at("code") == "name_taken"
  })
}

test "a station needs a real time zone, and one tube for each coin that it pays out" {
  with_server(() => {
    expect admin().post("/stations", new_station("North", "Mars")).text_at("field") == "time_zone"
    for layout in [
      "[]",
      `[{"denomination":20,"capacity":10},{"denomination":20,"capacity":5}]`,
      `[{"denomination":0,"capacity":10}]`,
      `[{"denomination":20,"capacity":0}]`,
    ] {
      expect admin().post("/stations", new_station("North", layout: layout)).status() == 400
    }
  })
}

test "a station has up to 8 tubes, each for up to 1000 coins of up to 100000" {
  (layout, status) = each(
    (tubes_for([1, 2, 5, 10, 20, 50, 100, 200, 500], capacity: 100), 400),
    (tubes_for([20], capacity: 1001), 400),
    (tubes_for([100_001], capacity: 100), 400),
    (tubes_for([100_000], capacity: 1000), 201),
  )

  with_server(() => {
    expect admin().post("/stations", new_station("North", layout: layout)).status() == status
  })
}

test "a station's uploads only reach its own books" {
  with_server(() => {
    (north, south) = (add_station(), add_station("South"))
    expect upload(south, minute(2), [twenty(1), twenty(2)]).int_at("next_number") == 3
    expect levels() == [0, 0]
    expect upload(north, minute(1), [twenty(1)]).int_at("next_number") == 2 and levels() == [1, 0]
  })
}

test "each station's tubes, boxes, visits and list come from its own records" {
  with_server(() => {
    (north, south, (ann, auditor)) = (add_station(), add_station("South"), add_people())

    // North's payments have the higher numbers and the earlier times, and it stops uploading first.
    _ = upload(north, days_ago(4), List.filled_by(3, i => short_changed(i + 1, days_ago(5), 20)))
    _ = upload(south, minute(0), [
      payment(1, days_ago(6), `{"1000":1}`, price: 950),
      payment(2, days_ago(4), `{"1000":1}`, price: 950),
    ])

    for (id, refill, box, status, needed, weekdays) in [
      (1, `{"20":1}`, `{"500":3}`, "awaiting_uploads", `{"20":8}`, 1),
      (2, `{"20":2}`, `{"1000":2}`, "balanced", `{"50":1}`, 2),
    ] {
      box_id = visit(ann, days_ago(3), refill, "seal {id}", id).int_at("id")
      expect expected_in(auditor, box_id) == box
      expect count_box(auditor, box_id, box).text_at("status") == status
      expect ann.get("/stations/{id}/tubes").int_at("tubes.0.coins") == id
      expect ann.get("/stations/{id}/visits").int_at("items.size") == 1

      list = packing_list(ann, "2027-03-01", id)
      expect list.json_at("refill") == needed and list.int_at("weekdays_replayed") == weekdays
    }
  })
}
