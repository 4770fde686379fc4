// Accounts, their tokens, and what each may do.
import tasks
import server/scenarios { Reply, TestClient, anonymous, wait }
import ../access { Role }
import ../main { with_server }
import ./helpers/calls {
  add_account, add_people, add_station, admin, new_station, upload, visit, with_new_token,
}
import ./helpers/money { twenty }
import ./helpers/stored { hold_lock }
import ./helpers/times { minute }

with scenarios

test "only managers hand out tokens, and a new token ends the last one" {
  with_server(() => {
    ann = add_account("ann", "collector")
    expect ann.get("/stations").status() == 200
    expect admin().get("/accounts").json_at("items.1") == `{"id":2,"name":"ann","role":"collector"}`
    expect ann.post("/accounts/2/token", "").status() == 403
    expect add_account("max", "manager").post("/accounts/2/token", "").status() == 201
    expect ann.get("/stations").status() == 401
  })
}

test "a new token for the first account ends the last one, but not ADMIN_TOKEN" {
  with_server(() => {
    (first, second) = (with_new_token("first", 1), with_new_token("second", 1))
    expect [first, second, admin()].map(client => client.get("/accounts").status())
      == [401, 200, 200]
  })
}

test "a station's account names its station, and a person's doesn't" {
  with_server(() => {
    _ = admin().post("/stations", new_station("North"))
    for (body, status) in [
      (`{"name":"x","role":"station"}`, 400),
      (`{"name":"x","role":"collector","station_id":1}`, 400),
      (`{"name":"x","role":"station","station_id":2}`, 404),
      (`{"name":"x","role":"station","station_id":1}`, 201),
    ] {
      expect admin().post("/accounts", body).status() == status
    }
  })
}

test "each route admits only its own roles" {
  with_server(() => {
    (north, (ann, auditor)) = (add_station(), add_people())
    clients = [("station", north), ("collector", ann), ("auditor", auditor), ("manager", admin())]
    people = "collector auditor manager"
    for (method, path, allowed) in [
      ("GET", "/accounts", "manager"),
      ("POST", "/accounts", "manager"),
      ("POST", "/accounts/9/token", "manager"),
      ("GET", "/stations", people),
      ("POST", "/stations", "manager"),
      ("GET", "/stations/1/tubes", people),
      ("GET", "/stations/1/packing-list", people),
      ("GET", "/stations/1/planning", people),
      ("PUT", "/stations/1/planning", "manager"),
      ("GET", "/stations/1/visits", people),
      ("POST", "/stations/1/visits", "collector"),
      ("DELETE", "/stations/1/visits/9", "manager"),
      ("POST", "/payments", "station"),
      ("GET", "/boxes", "auditor"),
      ("GET", "/boxes/9", "auditor"),
      ("POST", "/boxes/9/counts", "auditor"),
    ] {
      body = if method is "POST" | "PUT" { `{}` } else { "" }
      expect anonymous().call(method, path, body).status() == 401
      for (role, client) in clients {
        expect (client.call(method, path, body).status() == 403) == not allowed.contains(role)
      }
    }
  })
}

// ## One account that floods the server

// While North's lock is held, one account makes `count` calls that need it, and South uploads.
// Returns the statuses of those calls.
fn flood_north(south: TestClient, count: Size, call: fn(Int) -> Reply) -> List<Int> {
  (_, statuses, _) = tasks.all(
    () => hold_lock(),
    () => {
      wait(1s)
      tasks.map_index(count, i => call(i).status())
    },
    () => {
      wait(2s)
      started = Clock.monotonic()
      expect upload(south, minute(1), [twenty(1)]).status() == 200
      expect Clock.monotonic() - started < 1s
    },
  )

  statuses
}

test "no account that floods one station holds up another, and eight calls at once all work" {
  set_time_limit(2m)
  (role, count) = (each(Role.collector, Role.station, Role.manager), each(8, 40))
  with_server(() => {
    (north, south, ann) = (add_station(), add_station("South"), add_account("ann", "collector"))
    statuses = flood_north(south, count, i => match role {
      :collector => visit(ann, minute(i), `{}`, "seal {i}")
      :station => upload(north, minute(1), [twenty(1)])
      else => admin().post("/accounts", `{"name":"x","role":"station","station_id":1}`)
    })

    worked = statuses.count(status => status == if role == :station { 200 } else { 201 })
    expect worked == 8 and statuses.count(status => status == 429) == count - 8
  })
}
