// Uploads, visits and withdrawals that overlap.
import tasks
import server/scenarios { TestClient, wait }
import ../main { with_server }
import ./books_model { Counts, ModelVisit, derive_books, expect_books, one_each_minute }
import ./helpers/calls { add_people, add_station, upload, visit, withdraw }
import ./helpers/money { payment }
import ./helpers/times { minute }

with scenarios

test "an upload and visits that arrive at once give the same boxes in any order" {
  with_server(() => {
    (north, (ann, auditor)) = (add_station(), add_people())
    batch = List.filled_by(5, i => payment(i + 1, minute(i + 1), `{"500":1}`))
    statuses = simulate(only: [], () => tasks.map_index(3, i => match i {
      0 => visit(ann, minute(4), `{}`, "B").status()
      1 => upload(north, minute(5), batch).status()
      else => visit(ann, minute(1), `{}`, "A").status()
    }))

    expect statuses == [201, 200, 201]
    expect auditor.get("/boxes?seal=A").json_at("items.0.expected") == `{"500":1}`
    expect auditor.get("/boxes?seal=B").json_at("items.0.expected") == `{"500":3}`
  })
}

// ## Starting one write partway through another
// A write takes about 130 ms of simulated time, nearly all of it in trips to the database. So one
// that starts some steps after another meets it at another statement.

type Racer = uploads | takes_early_box | takes_late_box | withdraws
type Steps = Int where 0 <= it <= 15
const race_step = 8ms

fn take_box(collector: TestClient, at: Int) -> ModelVisit {
  id = visit(collector, minute(at), `{"20":1,"50":1}`, "seal {at}").int_at("id")
  ModelVisit { id, at, refill: [1, 1, 0], takes_box: true }
}

// Each has to succeed, and leave the tubes and every box as the model has them.
fn race(racers: [(Racer, Steps)]) {
  with_server(() => {
    (north, (ann, auditor)) = (add_station(), add_people())

    // Each takes a 20 and a 500, and returns a 50.
    paid: List<(Counts, Counts)> = List.filled(5, ([1, 0, 1], [0, 1, 0]))
    batch = one_each_minute(paid)
    mistake = take_box(ann, 0)

    // Some later box has to show the result. But one that's there already is written by each racer,
    // which makes them take turns even without the station's lock.
    var visited = List<ModelVisit>()
    if racers.all(one => one.0 is :uploads | :withdraws) { visited.push(take_box(ann, 6)) }

    // This opens the connections, so that no racer is held up by that.
    _ = tasks.map_index(racers.size, _ => ann.get("/stations").status())

    added: List<ModelVisit?> = tasks.map_index(racers.size, i => {
      (racer, steps) = racers[i]
      wait(race_step * steps)
      match racer {
        :uploads => expect upload(north, minute(9), batch).int_at("next_number") == 6
        :takes_early_box => return take_box(ann, 1)
        :takes_late_box => return take_box(ann, 3)
        :withdraws => expect withdraw(mistake.id).status() == 204
      }

      none
    })

    visited.extend(added.filter_map(made => made))
    if not racers.any(one => one.0 == :withdraws) { visited.push(mistake) }
    uploaded = if racers.any(one => one.0 == :uploads) { paid.size } else { 0 }
    expect_books(auditor, derive_books(paid[..uploaded], visited))
  })
}

test "any two writes give the same books, however far the first has got" {
  set_time_limit(5m)
  (first, second) = (each(Racer.all), each(Racer.all))
  if first != second or first == :uploads { race([(first, 0), (second, each(0..=15))]) }
}

test "an upload and two visits give the same books, whenever each starts" {
  set_time_limit(5m)
  (upload_at, early_at, late_at) = (each(0, 4, 8, 12), each(0, 4, 8, 12), each(0, 4, 8, 12))
  if upload_at == 0 or early_at == 0 or late_at == 0 {
    race([(:uploads, upload_at), (:takes_early_box, early_at), (:takes_late_box, late_at)])
  }
}
