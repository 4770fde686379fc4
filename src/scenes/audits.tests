// Counting boxes, and listing them.
import json
import server/scenarios { TestClient }
import ../main { with_server }
import ./helpers/calls {
  add_account, add_people, add_station, count_box, expected_in, status_of, stocked_station,
  tubes_for, upload, visit,
}
import ./helpers/money { payment, sale }
import ./helpers/stored { run_sql }
import ./helpers/times { friday, minute, on }

with scenarios

test "a box is compared coin for coin, and a recount replaces the count" {
  with_server(() => {
    (north, (ann, auditor)) = (add_station(), add_people())
    refill_id = visit(ann, minute(0), `{"20":10}`).int_at("id")
    _ = upload(north, minute(9), [payment(1, minute(1), `{"20":5,"500":1}`, `{"50":1}`, 550)])
    id = visit(ann, minute(5), `{}`, "A").int_at("id")
    expect auditor.get("/boxes").text_at("items.0.status") == "uncounted"
    expect count_box(auditor, refill_id, `{}`).status() == 404

    expect count_box(auditor, id, `{"50":2,"500":1}`).text_at("status") == "mismatched"
    box = auditor.get("/boxes/{id}")
    expect box.int_at("expected_total") == 600 and box.int_at("counted_total") == 600
    expect box.json_at("differences.0") == `{"denomination":20,"expected":5,"counted":0}`
    expect box.json_at("unexplained_change") == `{"50":1}`

    expect count_box(auditor, id, `{"20":5,"500":1}`).text_at("status") == "balanced"
    expect auditor.get("/boxes?seal=A&station_id=1").text_at("items.0.status") == "balanced"
    expect auditor.get("/boxes/{id}").int_at("counts.size") == 2
    expect auditor.get("/boxes?seal=B").int_at("items.size") == 0
    expect auditor.get("/boxes?station_id=2").int_at("items.size") == 0
  })
}

test "a box has only its own counts, and waits for the uploads up to its own time" {
  with_server(() => {
    (north, (ann, auditor)) = (add_station(), add_people())
    _ = upload(north, minute(3), [])
    ids = [2, 4, 6].map(at => visit(ann, minute(at), `{}`, "seal {at}").int_at("id"))
    expect count_box(auditor, ids[1], `{}`).text_at("status") == "awaiting_uploads"
    expect count_box(auditor, ids[0], `{"20":1}`).text_at("status") == "mismatched"

    reports = ids.map(id => auditor.get("/boxes/{id}"))
    expect reports.map(report => (report.text_at("status"), report.int_at("counts.size")))
      == [("mismatched", 1), ("awaiting_uploads", 1), ("uncounted", 0)]
  })
}

// One piece of each denomination from `first` to `last`.
fn one_of_each(first: Int, last: Int) -> Text {
  var object = json.object()
  for denomination in first..=last { object = object.put("{denomination}", 1) }
  object.finish()
}

test "a count has at most 32 denominations" {
  with_server(() => {
    ((north, ann), auditor) = (stocked_station(friday), add_account("aud", "auditor"))
    paid = payment(1, on("03-01 08:00"), one_of_each(101, 132))
    expect upload(north, on("03-05 00:00"), [paid]).status() == 200
    id = visit(ann, on("03-02 06:00"), `{}`, "A").int_at("id")
    expect count_box(auditor, id, one_of_each(101, 132)).text_at("status") == "balanced"

    expect count_box(auditor, id, one_of_each(101, 133)).status() == 400
    expect status_of(auditor, id) == "balanced"
    expect auditor.get("/boxes/{id}").int_at("counts.size") == 1
  })
}

test "a backdated box can take a shortage out of a counted one, whose count still shows it" {
  with_server(() => {
    ((north, ann), auditor) = (stocked_station(friday), add_account("aud", "auditor"))
    sales =
      List.filled_by(10, i => sale(i + 1, on(if i < 4 { "03-01 08:00" } else { "03-02 08:00" })))
    expect upload(north, on("03-05 00:00"), sales).status() == 200
    counted = visit(ann, on("03-03 06:00"), `{}`, "A").int_at("id")
    expect count_box(auditor, counted, `{"200":6}`).text_at("status") == "mismatched"

    backdated = visit(ann, on("03-02 06:00"), `{}`, "B").int_at("id")
    expect status_of(auditor, counted) == "balanced"
    expect auditor.get("/boxes/{counted}").json_at("counts.0.expected_then") == `{"200":10}`
    expect status_of(auditor, backdated) == "uncounted"
    expect expected_in(auditor, backdated) == `{"200":4}`
  })
}

// ## Pages of boxes

// Gives a box this many kinds of unexplained change. Uploading them would take thousands of
// payments.
fn set_kinds(box_id: Int, kinds: Int) {
  expect run_sql("""
    update visit set books = jsonb_set(books, array['unexplained'],
      (select jsonb_object_agg(kind, 1) from generate_series(1, {kinds}) kind))
    where id = {box_id}
    """)
    == 1
}

// Follows `next` to the end, and returns the ids on each page.
fn pages_of_boxes(auditor: TestClient, query: Str) -> List<List<Int>> {
  var pages = List<List<Int>>(), after = ""
  loop {
    page = json.parse(auditor.get("/boxes?{query}&after={after}").body)
    pages.push(page.at("items").items().map(box => box.at("id").int()))
    after = page.at("next").opt_text() else return pages
  }
}

test "pages have each box once, and no page has more kinds than one box can" {
  set_time_limit(2m)
  (sizes, limit): (List<Int>, Int) = each(
    ([100_000, 1, 100_000, 100_000, 1, 1], 100),
    ([1, 100_000, 1, 1, 1, 1], 2),
    (List.filled(12, 20_000), 100),
  )

  with_server(() => {
    (_, _, (ann, auditor)) = (add_station(), add_station("South"), add_people())
    for i, kinds in sizes {
      set_kinds(visit(ann, minute(i), `{}`, "seal {i}", station_id: 1 + i % 2).int_at("id"), kinds)
    }

    newest_first = List.filled_by(sizes.size, i => sizes.size - i)
    for (filter, ids) in [
      ("", newest_first),
      ("&station_id=1", newest_first.filter(id => id % 2 == 1)),
    ] {
      pages = pages_of_boxes(auditor, "limit={limit}{filter}")
      expect pages.flat_map(page => page) == ids
      for page in pages {
        expect 1 <= page.size <= limit and page.sum(id => sizes[id - 1]) <= 200_000
      }
    }
  })
}

test "boxes that can be counted still come 100 to a page" {
  with_server(() => {
    layout = tubes_for([1, 2, 5, 10, 20, 50, 100, 200], capacity: 1000)
    (_, (ann, auditor)) = (add_station(layout: layout), add_people())
    expect pages_of_boxes(auditor, "") == [[]]
    set_kinds(visit(ann, minute(0), `{}`, "A").int_at("id"), 32)
    expect run_sql("""
      insert into visit (station_id, collector_id, at, refill, box_seal, books)
      select station_id, collector_id, at + n * interval '1 second', refill, n,
        jsonb_set(books, array['box'], books -> 'unexplained')
      from visit, generate_series(1, 100) n
      """)
      == 100

    expect pages_of_boxes(auditor, "").map(page => page.size) == [100, 1]
  })
}
