// These tests run the real server beside an empty database, on a simulated network and clock.
import json
import keys { FakeKeys }
import server/db { Schema }
import server/scenarios { TestClient, anonymous, as_user }
import server/test_db

with scenarios

const admin_token: Str = "the admin's token for tests"

// The test database accepts any client, so its password is empty.
with Keys, KeyChecks =
  FakeKeys.with_keys([("DATABASE_URL", "".bytes), ("ADMIN_TOKEN", admin_token.bytes)])

fn with_server(scene: fn()) { test_db.run(main, database.Migrations.steps, scene) }

fn with_token(name: Str, token: Str) -> TestClient {
  as_user(name).with_header("authorization", "Bearer {token}")
}

fn admin() -> TestClient { with_token("admin", admin_token) }

// ## Stations

const usual_tubes: Str = `[{"denomination":20,"capacity":10},{"denomination":50,"capacity":10}]`

fn new_station(name: Str, time_zone: Str = "UTC", layout: Str = usual_tubes) -> Text {
  `{"name":"` + name + `","time_zone":"` + time_zone + `","tubes":` + layout + `}`
}

test "a manager adds a station, under a name of its own" {
  with_server(() => {
    expect anonymous().post("/stations", new_station("North")).status() == 401
    expect admin().post("/stations", new_station("North")).json_at("tubes") == usual_tubes
    expect admin().post("/stations", new_station("North")).text_at("code") == "name_taken"
  })
}

test "a station needs a real time zone, and one tube for each coin that it pays out" {
  with_server(() => {
    expect admin().post("/stations", new_station("North", "Mars")).text_at("field") == "time_zone"
    for layout in [
      "[]",
      `[{"denomination":20,"capacity":10},{"denomination":20,"capacity":5}]`,
      `[{"denomination":0,"capacity":10}]`,
      `[{"denomination":20,"capacity":0}]`,
    ] {
      expect admin().post("/stations", new_station("North", layout: layout)).status() == 400
    }
  })
}

// ## Accounts

fn add_account(name: Str, role: Str, station_id: Int? = none) -> TestClient {
  var body = json.object().put("name", name).put("role", role)
  if station_id is some(id) { body = body.put("station_id", id) }
  id = admin().post("/accounts", body.finish()).int_at("id")
  with_token(name, admin().post("/accounts/{id}/token", "").text_at("token"))
}

test "only managers hand out tokens, and a new token ends the last one" {
  with_server(() => {
    ann = add_account("ann", "collector")
    expect ann.get("/stations").status() == 200
    expect admin().get("/accounts").json_at("items.1") == `{"id":2,"name":"ann","role":"collector"}`
    expect ann.post("/accounts/2/token", "").status() == 403
    expect add_account("max", "manager").post("/accounts/2/token", "").status() == 201
    expect ann.get("/stations").status() == 401
  })
}

test "a station's account names its station, and a person's doesn't" {
  with_server(() => {
    _ = admin().post("/stations", new_station("North"))
    for (body, status) in [
      (`{"name":"x","role":"station"}`, 400),
      (`{"name":"x","role":"collector","station_id":1}`, 400),
      (`{"name":"x","role":"station","station_id":2}`, 404),
      (`{"name":"x","role":"station","station_id":1}`, 201),
    ] {
      expect admin().post("/accounts", body).status() == status
    }
  })
}
