// Which uploads are accepted, and that each payment is saved once. dates.tests covers their dates.
import tasks
import server/scenarios
import ../customers { Customer }
import ../main { with_server }
import ./helpers/calls {
  add_account, add_station, admin, expected_in, packing_list, stocked_station, upload, visit,
}
import ./helpers/money { five_sales, payment, sale, twenty }
import ./helpers/stored { replayed_days, stored_payments }
import ./helpers/times { friday, minute, on, thursday }

with scenarios

test "an upload may repeat payments, but not skip or change one" {
  with_server(() => {
    north = add_station()
    expect upload(north, minute(0), []).int_at("next_number") == 1
    expect upload(north, minute(2), [twenty(1), twenty(2)]).int_at("next_number") == 3
    expect upload(north, minute(3), [twenty(2), twenty(3)]).int_at("next_number") == 4
    expect upload(north, minute(1), [twenty(1)]).int_at("next_number") == 4
    expect upload(north, minute(5), [twenty(5)]).text_at("code") == "gap"

    for changed in [
      payment(3, minute(2), `{"20":1}`, price: 20),
      payment(3, minute(3), `{"20":1}`, price: 10),
      payment(3, minute(3), `{"10":2}`, price: 20),
      payment(3, minute(3), `{"20":1}`, `{"20":1}`, price: 20),
    ] {
      expect upload(north, minute(4), [changed, twenty(4)]).text_at("code") == "number_reused"
    }

    expect stored_payments() == 3
    expect admin().get("/stations").text_at("items.0.uploaded_through") == "{minute(3)}"
  })
}

test "an upload that makes no sense is refused whole" {
  with_server(() => {
    north = add_station()
    for bad in [
      twenty(1),
      twenty(3),
      payment(2, minute(11), `{"20":1}`),
      payment(2, minute(2), `{"20":1}`, price: -1),
      payment(2, minute(2), `{"20":1}`, price: 1_000_001),
      payment(2, minute(2), `{"100000":11}`),
    ] {
      expect upload(north, minute(10), [twenty(1), bad]).status() == 400
    }

    expect upload(north, minute(70), [twenty(1)]).text_at("field") == "through"
    expect stored_payments() == 0
  })
}

test "an upload has at most 1000 payments" {
  with_server(() => {
    (north, _) = stocked_station(friday)
    (through, sales) =
      (on("03-05 00:00"), List.filled_by(1001, i => sale(i + 1, on("03-01 08:00"))))
    expect upload(north, through, sales).status() == 400
    expect upload(north, through, []).int_at("next_number") == 1

    reply = upload(north, through, sales[..1000])
    expect reply.status() == 200 and reply.int_at("next_number") == 1001
  })
}

test "uploads that are sent at once count each payment once" {
  with_server(() => {
    north = add_station()
    batch = [twenty(1), twenty(2), twenty(3)]
    statuses = tasks.map_index(3, i => upload(north, minute(3), batch[..=i]).status())
    expect statuses == [200, 200, 200] and stored_payments() == 3
  })
}

test "an upload is all saved or not at all, whatever fails, and can be sent again" {
  set_time_limit(5m)
  with_server(() => {
    north = add_station()
    first = simulate(() => upload(north, minute(2), [twenty(1), twenty(2)]))
    expect stored_payments() == 2 or (stored_payments() == 0 and first.end is not :status(200))
    expect upload(north, minute(2), [twenty(1), twenty(2)]).int_at("next_number") == 3
    expect stored_payments() == 2
  })
}

test "a payment that took less than its price is booked, and is replayed at what it kept" {
  (returned, box, replayed) = each((`{"100":1}`, `{"200":5}`, 1), (`{}`, `{"100":1,"200":5}`, 2))
  with_server(() => {
    ((north, ann), auditor) = (stocked_station(thursday), add_account("aud", "auditor"))
    short = payment(6, on("02-16 08:00"), `{"100":1}`, returned, 250)
    for _ in 0..2 {
      expect upload(north, on("03-04 00:00"), five_sales() + [short]).status() == 200
    }

    expect expected_in(auditor, visit(ann, on("03-03 08:00"), `{}`, "A").int_at("id")) == box
    list = packing_list(ann, "2027-03-11")
    expect list.json_at("refill") == `{}` and list.json_at("lasts") == "true"
    expect list.int_at("weekdays_replayed") == replayed
    expect replayed_days([])[1..]
      .all(day => day == [Customer { coins: [], change_due: 0, time_of_day: 8h }])

    for price in [0, 100, 251] {
      changed = payment(6, on("02-16 08:00"), `{"100":1}`, returned, price)
      expect upload(north, on("03-04 00:00"), [changed]).text_at("code") == "number_reused"
    }
  })
}
