// These tests run the real server beside an empty database, on a simulated network and clock.
import keys { FakeKeys }
import server/db { Schema }
import server/scenarios { TestClient, anonymous, as_user }
import server/test_db

with scenarios

const admin_token: Str = "the admin's token for tests"

// The test database accepts any client, so its password is empty.
with Keys, KeyChecks =
  FakeKeys.with_keys([("DATABASE_URL", "".bytes), ("ADMIN_TOKEN", admin_token.bytes)])

fn with_server(scene: fn()) { test_db.run(main, database.Migrations.steps, scene) }

fn with_token(name: Str, token: Str) -> TestClient {
  as_user(name).with_header("authorization", "Bearer {token}")
}

fn admin() -> TestClient { with_token("admin", admin_token) }

// ## Stations

const usual_tubes: Str = `[{"denomination":20,"capacity":10},{"denomination":50,"capacity":10}]`

fn new_station(name: Str, time_zone: Str = "UTC", layout: Str = usual_tubes) -> Text {
  `{"name":"` + name + `","time_zone":"` + time_zone + `","tubes":` + layout + `}`
}

test "a manager adds a station, under a name of its own" {
  with_server(() => {
    expect anonymous().post("/stations", new_station("North")).status() == 401
    expect admin().post("/stations", new_station("North")).json_at("tubes") == usual_tubes
    expect admin().post("/stations", new_station("North")).text_at("code") == "name_taken"
  })
}

test "a station needs a real time zone, and one tube for each coin that it pays out" {
  with_server(() => {
    expect admin().post("/stations", new_station("North", "Mars")).text_at("field") == "time_zone"
    for layout in [
      "[]",
      `[{"denomination":20,"capacity":10},{"denomination":20,"capacity":5}]`,
      `[{"denomination":0,"capacity":10}]`,
      `[{"denomination":20,"capacity":0}]`,
    ] {
      expect admin().post("/stations", new_station("North", layout: layout)).status() == 400
    }
  })
}
