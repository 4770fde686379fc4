// Recording visits, and withdrawing them.
import tasks
import server/scenarios
import server/test_db
import ../main { with_server }
import ./helpers/calls {
  add_account, add_people, add_station, count_box, expected_in, levels, status_of, stocked_station,
  upload, visit, withdraw,
}
import ./helpers/money { cash_json, in_twenties, payment, twenty }
import ./helpers/stored { run_sql, run_together }
import ./helpers/times { friday, minute, on }

with scenarios

test "a visit is recorded once, and has to make sense" {
  with_server(() => {
    (_, ann) = (add_station(), add_account("ann", "collector"))
    _ = simulate(only: [:lost_reply], () => visit(ann, minute(0), `{"20":1}`, "A"))
    was_saved = levels() == [1, 0]
    expect visit(ann, minute(0), `{"20":1}`, "A").status() == if was_saved { 409 } else { 201 }
    expect visit(ann, minute(0), `{"20":1}`).text_at("code") == "recorded"
    expect visit(ann, minute(1), `{}`, "A").text_at("code") == "recorded"
    expect visit(ann, minute(1), `{}`).status() == 400
    too_late = visit(ann, minute(120), `{"20":1}`)
    expect too_late.status() == 400
    expect too_late.text_at("error") == "at: must be a time from 1970 to now"
    expect visit(ann, minute(1), `{"20":1}`, station_id: 2).status() == 404
    expect levels() == [1, 0]
  })
}

test "a seal can't be used again at another station" {
  with_server(() => {
    (_, _, ann) = (add_station(), add_station("South"), add_account("ann", "collector"))
    statuses = tasks.map_index(2, i => visit(ann, minute(1), `{}`, "A", station_id: i + 1).status())
    expect statuses.sorted() == [201, 409]
  })
}

// ## Whether a refill fits

test "the tubes follow refills and payments, and a refill that doesn't fit is refused" {
  with_server(() => {
    (north, ann) = (add_station(), add_account("ann", "collector"))
    expect levels() == [0, 0]
    expect visit(ann, minute(0), `{"20":8,"50":10}`).status() == 201
    _ = upload(north, minute(9), [payment(1, minute(1), `{"20":1,"200":1}`, `{"50":2}`, 120)])
    expect levels() == [9, 8]

    expect visit(ann, minute(5), `{"20":2}`).text_at("code") == "over_capacity"
    expect visit(ann, minute(5), `{"10":1}`).text_at("code") == "over_capacity"
    expect visit(ann, minute(5), `{"20":1,"50":2}`).status() == 201
    expect levels() == [10, 10]
  })
}

test "a refill that needs room from payments not yet uploaded can be sent again" {
  with_server(() => {
    (north, ann) = (add_station(), add_account("ann", "collector"))
    _ = visit(ann, minute(0), `{"50":10}`)
    expect visit(ann, minute(5), `{"50":2}`).text_at("code") == "awaiting_uploads"
    _ = upload(north, minute(9), [payment(1, minute(1), `{"200":1}`, `{"50":2}`, 100)])
    expect visit(ann, minute(5), `{"50":2}`).status() == 201
  })
}

test "a refill that's too much for an empty station isn't worth sending again" {
  with_server(() => {
    (_, ann) = (add_station(), add_account("ann", "collector"))
    expect visit(ann, minute(5), `{"20":11}`).text_at("code") == "over_capacity"
    expect visit(ann, minute(5), `{"10":1}`).text_at("code") == "over_capacity"
  })
}

type Count = Int where 0 <= it <= 12

// Counts of 20s and 50s, for tubes that hold 10, and of 500s, which have no tube.
data Refill { twenties: Count, fifties: Count, has_note: Bool }

fn Refill.json(self) -> Text {
  cash_json(@twenties, @fifties, five_hundreds: if @has_note { 1 } else { 0 })
}

test "a refusal says to wait exactly when an upload could make room" (
  refill: Refill,
  is_backdated: Bool,
) {
  set_time_limit(5m)
  with_server(() => {
    (north, ann) = (add_station(), add_account("ann", "collector"))
    _ = visit(ann, minute(if is_backdated { 8 } else { 2 }), `{"20":10,"50":10}`)
    first = visit(ann, minute(5), refill.json(), "A")
    if first.status() == 201 { return }

    // Nothing makes more room than emptying the tubes before each visit.
    emptying = [4, 7].map(at => payment(at / 3, minute(at), `{}`, `{"20":10,"50":10}`))
    expect upload(north, minute(9), emptying).status() == 200
    fits_now = visit(ann, minute(5), refill.json(), "A").status() == 201
    expect first.text_at("code") == if fits_now { "awaiting_uploads" } else { "over_capacity" }
  })
}

test "a backdated refill can't take the room that a later one used" {
  with_server(() => {
    (north, ann) = (add_station(), add_account("ann", "collector"))
    _ = upload(north, minute(9), [])
    _ = visit(ann, minute(5), `{"20":6}`)
    expect visit(ann, minute(1), `{"20":5}`).text_at("code") == "over_capacity"
    expect visit(ann, minute(1), `{"20":4}`).status() == 201 and levels() == [10, 0]
  })
}

test "when collectors refill one tube at once, only what fits is accepted" {
  with_server(() => {
    (_, ann) = (add_station(), add_account("ann", "collector"))
    statuses = tasks.map_index(3, i => visit(ann, minute(i), `{"20":4}`).status())
    expect statuses.sorted() == [201, 201, 409] and levels() == [8, 0]
  })
}

test "the database itself refuses a new visit whose refill spills" {
  spilled = each(0, 1)
  with_server(() => {
    (_, ann) = (add_station(), add_account("ann", "collector"))
    _ = visit(ann, minute(0), `{"20":1}`)
    _ = run_together([
      """
        insert into visit (station_id, collector_id, at, refill, books)
        select station_id, collector_id, {minute(1)}, refill, books from visit
        """,
      "update visit set spilled = {spilled} where at = {minute(1)}",
    ]) catch e {
      expect "{e}".contains("new_refill_fits")
    }

    expect test_db.rows("select id from visit").size == if spilled == 0 { 2 } else { 1 }
  })
}

test "if a late upload shows that a refill can't have fitted, the rest is expected in the box" {
  with_server(() => {
    (north, (ann, auditor)) = (add_station(), add_people())
    id = visit(ann, minute(5), `{"20":10}`, "A").int_at("id")
    expect upload(north, minute(9), [twenty(1), twenty(2)]).status() == 200
    expect levels() == [10, 0] and expected_in(auditor, id) == `{"20":2}`
  })
}

test "a backdated visit isn't blamed for a spill that an older version's books missed" {
  with_server(() => {
    (north, ann) = (add_station(), add_account("ann", "collector"))

    // This saves what that version did: a refill in the room that a cancellation seemed to make.
    _ = visit(ann, minute(0), `{"20":10}`)
    _ = upload(north, minute(9), [payment(1, minute(2), `{}`, `{"20":3}`)])
    expect visit(ann, minute(5), `{"20":3,"50":4}`).status() == 201
    expect run_sql("update payment set taken = returned") == 1

    expect visit(ann, minute(1), `{"50":7}`).text_at("code") == "over_capacity"
    expect visit(ann, minute(1), `{"50":6}`, "A").status() == 201 and levels() == [10, 10]
  })
}

// ## Mistakes

test "a manager withdraws a mistaken visit, and it's recorded again" {
  with_server(() => {
    (north, (ann, auditor), _) = (add_station(), add_people(), add_station("South"))
    _ = upload(north, minute(9), List.filled_by(3, i => payment(i + 1, minute(i + 1), `{"500":1}`)))
    wrong = visit(ann, minute(1), `{"20":9}`, "A").int_at("id")
    later = visit(ann, minute(5), `{}`, "B").int_at("id")
    expect count_box(auditor, wrong, `{"500":2}`).text_at("status") == "mismatched"

    expect withdraw(wrong, station_id: 2).status() == 404
    expect withdraw(wrong).status() == 204
    expect withdraw(wrong).status() == 404
    expect levels() == [0, 0] and expected_in(auditor, later) == `{"500":3}`

    // The first count isn't hidden.
    expect ann.get("/stations/1/visits").int_at("items.1.withdrawn_by") == 1
    expect status_of(auditor, wrong) == "withdrawn"
    expect auditor.get("/boxes/{wrong}").int_at("counts.size") == 1
    expect count_box(auditor, wrong, `{}`).text_at("code") == "withdrawn"

    right = visit(ann, minute(2), `{"20":6}`, "A").int_at("id")
    expect count_box(auditor, right, `{"500":2}`).text_at("status") == "balanced"
    expect levels() == [6, 0] and expected_in(auditor, later) == `{"500":1}`
  })
}

test "after a late upload, a withdrawn visit may be refused when it's recorded again" {
  with_server(() => {
    (north, ann) = stocked_station(friday)
    accepted = visit(ann, on("03-02 06:00"), `{"20":60}`, "A")
    expect accepted.status() == 201
    expect upload(north, on("03-05 00:00"), [in_twenties(1, on("03-01 08:00"), 5)]).status() == 200
    expect levels() == [100]

    expect withdraw(accepted.int_at("id")).status() == 204
    again = visit(ann, on("03-02 06:00"), `{"20":60}`, "B")
    expect again.status() == 409 and again.text_at("code") == "over_capacity"
    expect levels() == [45]
  })
}
