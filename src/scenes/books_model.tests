// Compares the server's tubes and boxes with a plain model, which shares no code with it. The model
// keeps a list of what happened, and goes through all of it again, one coin at a time.
import server/scenarios { TestClient, kill, start }
import ../main { with_server }
import ./helpers/calls { add_people, add_station, count_box, levels, upload, visit, withdraw }
import ./helpers/money { Few, Handful, cash_json, payment }
import ./helpers/times { Minute, minute }

with scenarios

// ## The model

// Counts of 20s, 50s and 500s. The first two have tubes that hold 10.
pub type Counts = [Int; 3]

pub data ModelVisit { id: Int, at: Int, refill: Counts, takes_box: Bool }

// `boxes` has each box's contents and unexplained change, by its id. `spilled` has the coins of
// each refill that didn't fit, by its minute.
pub data ModelBooks { in_tubes: Counts, boxes: Map<Int, (Counts, Counts)>, spilled: Map<Int, Int> }

// The payment at index n is made at minute n.
pub fn derive_books(paid: [(Counts, Counts)], visited: [ModelVisit]) -> ModelBooks {
  capacity = [10, 10, 0]
  var model = ModelBooks { in_tubes: [0; 3], boxes: Map(), spilled: Map() }
  var box = [0; 3], unexplained = [0; 3]
  for now in 0..15 {
    if paid.get(now) is some((taken, returned)) and taken != returned {
      for d in 0..3 {
        handed_back = if capacity[d] == 0 { min(taken[d], returned[d]) } else { 0 }
        for _ in handed_back..taken[d] {
          if model.in_tubes[d] < capacity[d] { model.in_tubes[d] += 1 } else { box[d] += 1 }
        }

        for _ in handed_back..returned[d] {
          if model.in_tubes[d] > 0 { model.in_tubes[d] -= 1 } else { unexplained[d] += 1 }
        }
      }
    }

    made = visited.first_where(each_visit => each_visit.at == now) else continue
    model.spilled[made.at] = 0
    for d in 0..3 {
      for _ in 0..made.refill[d] {
        if model.in_tubes[d] < capacity[d] {
          model.in_tubes[d] += 1
        } else {
          box[d] += 1
          model.spilled[made.at] += 1
        }
      }
    }

    if made.takes_box {
      model.boxes[made.id] = (box, unexplained)
      box = [0; 3]
      unexplained = [0; 3]
    }
  }

  model
}

// ## Comparing the server with it

fn counts_in(money: Handful) -> Counts { [money.twenties, money.fifties, money.five_hundreds] }

fn counts_json(counts: Counts) -> Text {
  cash_json(twenties: counts[0], fifties: counts[1], five_hundreds: counts[2])
}

// The payments to upload, given what each took and returned.
pub fn one_each_minute(paid: [(Counts, Counts)]) -> List<Text> {
  List.filled_by(paid.size, i => {
    (taken, returned) = paid[i]
    payment(i + 1, minute(i), counts_json(taken), counts_json(returned))
  })
}

pub fn expect_books(auditor: TestClient, model: ModelBooks) {
  expect levels() == [model.in_tubes[0], model.in_tubes[1]]
  for id, (box, unexplained) in model.boxes {
    report = auditor.get("/boxes/{id}")
    expect report.json_at("expected") == counts_json(box)
    expect report.json_at("unexplained_change") == counts_json(unexplained)
  }
}

// `counts` has each box's counts, oldest first. `through` is the minute of the last upload.
fn expect_verdicts(
  auditor: TestClient,
  model: ModelBooks,
  visited: [ModelVisit],
  counts: Map<Int, List<Counts>>,
  through: Int,
) {
  for made in visited.filter(one => one.takes_box) {
    (report, counted) = (auditor.get("/boxes/{made.id}"), counts.get(made.id) else [])
    expect report.int_at("counts.size") == counted.size
    expect report.text_at("status") == match counted.last() {
      none => "uncounted"
      some(_) if through < made.at => "awaiting_uploads"
      some(latest) => if latest == model.boxes[made.id].0 { "balanced" } else { "mismatched" }
    }
  }
}

type Action =
  | pay(taken: Handful, returned: Handful)  // at the next minute, and not yet uploaded
  | cancel(Handful)                         // likewise, and gets all of them back
  | upload_all
  | record(at: Minute, twenties: Few, fifties: Few, takes_box: Bool)
  | count(which: Few, is_right: Bool)  // one of the boxes, with a 20 too many if it isn't right
  | withdraw_oldest
  | crash

type Actions = List<Action> where it.size <= 14

test "tubes and boxes agree with the model, whatever order records arrive in" (actions: Actions) {
  set_time_limit(5m)
  with_server(() => {
    (north, (ann, auditor)) = (add_station(), add_people())
    var paid = List<(Counts, Counts)>(), uploaded = 0, visited = List<ModelVisit>()
    var counts = Map<Int, List<Counts>>()
    for step, action in actions + [:upload_all] {
      match action {
        :pay(taken, returned) => paid.push((counts_in(taken), counts_in(returned)))
        :cancel(coins) => paid.push((counts_in(coins), counts_in(coins)))
        :upload_all => {
          expect upload(north, minute(paid.size - 1), one_each_minute(paid)).status() == 200
          uploaded = paid.size
        }
        :record(at, twenties, fifties, takes_box) => {
          seal: Text? = if takes_box { "seal {step}" } else { none }
          reply = visit(ann, minute(at), cash_json(twenties, fifties), seal)
          new = ModelVisit { id: 0, at, refill: [twenties, fifties, 0], takes_box }
          before = derive_books(paid[..uploaded], visited).spilled
          after = derive_books(paid[..uploaded], visited + [new]).spilled
          if twenties + fifties == 0 and not takes_box {
            expect reply.status() == 400
          } else if before.has(at)
              or after.any((when, count) => count > (before.get(when) else 0)) {
            expect reply.status() == 409
          } else {
            visited.push(ModelVisit { ..new, id: reply.int_at("id") })
          }
        }
        :count(which, is_right) => {
          boxes = derive_books(paid[..uploaded], visited).boxes.entry_list()
          if boxes.is_empty() { continue }
          box = boxes[which % boxes.size]
          var counted = box.value.0
          if not is_right { counted[0] += 1 }
          expect count_box(auditor, box.key, counts_json(counted)).status() == 201
          counts.get_or_insert(box.key, []).push(counted)
        }
        :withdraw_oldest => if not visited.is_empty() {
          expect withdraw(visited.remove(0).id).status() == 204
        }
        :crash => {
          kill()
          start([])
        }
      }

      model = derive_books(paid[..uploaded], visited)
      expect_books(auditor, model)
      expect_verdicts(auditor, model, visited, counts, through: uploaded - 1)
    }
  })
}
