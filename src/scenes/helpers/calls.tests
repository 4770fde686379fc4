// Calls to the server. Those that name no station are about the first one that was added.
import json
import time
import server/scenarios { Reply, TestClient, as_user, checkpoint }
import ../../main { admin_token }
import ./money { Few, cash_json }
import ./times { begin_at, on }

// ## Accounts

fn with_token(name: Str, token: Str) -> TestClient {
  as_user(name).with_header("authorization", "Bearer {token}")
}

pub fn admin() -> TestClient { with_token("admin", admin_token) }

pub fn with_new_token(name: Str, account_id: Int) -> TestClient {
  with_token(name, admin().post("/accounts/{account_id}/token", "").text_at("token"))
}

pub fn add_account(name: Str, role: Str, station_id: Int? = none) -> TestClient {
  var body = json.object().put("name", name).put("role", role)
  if station_id is some(id) { body = body.put("station_id", id) }
  id = admin().post("/accounts", body.finish()).int_at("id")
  with_new_token(name, id)
}

// Returns a collector and an auditor.
pub fn add_people() -> (TestClient, TestClient) {
  (add_account("ann", "collector"), add_account("aud", "auditor"))
}

// ## Stations

pub const usual_tubes: Str = `[{"denomination":20,"capacity":10},{"denomination":50,"capacity":10}]`

pub fn tubes_for(denominations: [Int], capacity: Int) -> Text {
  sizes = denominations.map(denomination => {
    json.object().put("denomination", denomination).put("capacity", capacity).finish()
  })

  "[{sizes.join(",")}]"
}

pub fn one_tube(capacity: Int) -> Text { tubes_for([20], capacity) }

pub fn new_station(name: Str, time_zone: Str = "UTC", layout: Str = usual_tubes) -> Text {
  `{"name":"` + name + `","time_zone":"` + time_zone + `","tubes":` + layout + `}`
}

// Adds a station, and returns a client with its token.
pub fn add_station(
  name: Str = "North",
  time_zone: Str = "UTC",
  layout: Str = usual_tubes,
) -> TestClient {
  id = admin().post("/stations", new_station(name, time_zone, layout)).int_at("id")
  add_account(name, "station", id)
}

// Begins the scene at `now`, with a station that was given some 20s on February 1. Returns the
// station and its collector.
pub fn stocked_station(
  now: Moment,
  twenties: Int = 40,
  layout: Text = one_tube(100),
  time_zone: Str = "UTC",
) -> (TestClient, TestClient) {
  begin_at(now)
  (north, ann) = (add_station("North", time_zone, layout), add_account("ann", "collector"))
  expect visit(ann, on("02-01 08:00"), cash_json(twenties)).status() == 201
  (north, ann)
}

// ## Uploads and visits

pub fn upload(station: TestClient, through: Moment, batch: [Text]) -> Reply {
  station.post(
    "/payments",
    `{"through":"` + "{through}" + `","payments":[` + batch.join(",") + `]}`,
  )
}

pub fn visit(
  collector: TestClient,
  at: Moment,
  refill: Str,
  seal: Str? = none,
  station_id: Int = 1,
) -> Reply {
  box_seal = if seal is some(text) { json.quote(text) } else { "null" }
  collector.post(
    "/stations/{station_id}/visits",
    `{"at":"` + "{at}" + `","refill":` + refill + `,"box_seal":` + box_seal + `}`,
  )
}

pub fn withdraw(visit_id: Int, station_id: Int = 1) -> Reply {
  admin().delete("/stations/{station_id}/visits/{visit_id}")
}

// How many coins each of the first station's tubes holds, from the smallest denomination up.
pub fn levels() -> List<Int> {
  reply = admin().get("/stations/1/tubes")
  List.filled_by(reply.int_at("tubes.size"), i => reply.int_at("tubes.{i}.coins"))
}

// ## Boxes

pub fn count_box(auditor: TestClient, box_id: Int, counted: Str) -> Reply {
  auditor.post("/boxes/{box_id}/counts", `{"counted":` + counted + `}`)
}

pub fn expected_in(auditor: TestClient, box_id: Int) -> Text {
  auditor.get("/boxes/{box_id}").json_at("expected")
}

pub fn status_of(auditor: TestClient, box_id: Int) -> Text {
  auditor.get("/boxes/{box_id}").text_at("status")
}

// ## Packing lists

pub fn packing_list(collector: TestClient, next_visit: Str, station_id: Int = 1) -> Reply {
  collector.get("/stations/{station_id}/packing-list?next_visit={next_visit}")
}

// The named fields of the first station's list, as JSON. Unless another date is given, the next
// visit is in seven days.
pub fn listed(names: Str, next_visit: Text? = none) -> Text {
  in_a_week = time.date(Moment.from_ms(checkpoint().at) + 24h * 7)
  list = packing_list(admin(), next_visit else "{in_a_week}")
  names.words().map(name => list.json_at(name)).join(" ")
}

pub fn set_planning(body: Str, station_id: Int = 1) -> Reply {
  admin().put("/stations/{station_id}/planning", body)
}

// Settings for a test to draw, with a reserve and roll sizes for 20s and 50s.
pub data Choices {
  saturdays: Bool = false,
  sundays: Bool = false,
  reserve: [Few; 2] = [0, 0],
  roll_sizes: [Few; 2] = [0, 0],
}

pub fn Choices.save(self, station_id: Int = 1) {
  body = json.object()
    .put("saturdays", @saturdays)
    .put("sundays", @sundays)
    .object("reserve", json.object().put("20", @reserve[0]).put("50", @reserve[1]))
    .object("roll_sizes", json.object().put("20", @roll_sizes[0]).put("50", @roll_sizes[1]))
  expect set_planning(body.finish(), station_id).status() == 200
}
