// Who is calling, and which rows they may reach.
import error
import json { Json }
import keys
import sql { Row }
import server/auth
import server/db { Tx }
import server/http { SignedIn, Staff }
import server/row_ids
import server/tables
import server/verbs
import ./cash { Cash }

// ## Callers
// A handler's first parameter is one of these. Each account has one role for good, and no role
// includes another, so that nobody who carries a box can also look up what's in it.

// The library lets in staff by rank, so manager has to come last.
pub type Role = station | collector | auditor | manager
pub Role is Json
pub Role is Row

pub type Manager = Staff<Text>

// Anyone but a station.
pub check Person {}

pub Person is verbs.Caller<Text> {
  checks = ["person"]
  fn admit(take by: SignedIn<Text>, _given: (), edit _tx: verbs.NoDatabase) -> Person {
    if by.role == Int(Role.station) { fail error.forbidden() }
    Person {}
  }
}

pub check Collector { pub id: Int }

pub Collector is verbs.Caller<Text> {
  checks = ["collector"]
  fn admit(take by: SignedIn<Text>, _given: (), edit _tx: verbs.NoDatabase) -> Collector {
    if by.role != Int(Role.collector) { fail error.forbidden() }
    Collector { id: account_id(by.id) }
  }
}

pub check Auditor { pub id: Int }

pub Auditor is verbs.Caller<Text> {
  checks = ["auditor"]
  fn admit(take by: SignedIn<Text>, _given: (), edit _tx: verbs.NoDatabase) -> Auditor {
    if by.role != Int(Role.auditor) { fail error.forbidden() }
    Auditor { id: account_id(by.id) }
  }
}

pub check PayStation { pub station_id: Int }

pub PayStation is verbs.Caller<Text> {
  checks = ["station"]
  fn admit(take by: SignedIn<Text>, _given: (), edit tx: Tx) -> PayStation {
    station_id = tx.one<Int>("""
      select station_id from {Accounts.rows()} where id = {account_id(by.id)} and station_id is not null
      """)
      else fail error.forbidden()
    PayStation { station_id }
  }
}

pub fn manager_id(manager: Manager) -> Int { account_id(manager.id) }

fn account_id(id: Str) -> Int { id.to_int() else panic("sign_in only gives out numbers") }

// The migration that creates the accounts adds this one, which is a manager.
const admin_id: Str = "1"

data TokenOwner is Row { id: Int, role: Role }

// The admin's token is a setting. Every other is stored, as its hash.
pub fn sign_in(request: http.SignInRequest, admin_token: keys.Key) -> auth.SignIn<Text> {
  proof = auth.verify_key("ADMIN_TOKEN", request.bearer(), admin_token) catch e {
    return auth.key_unavailable(e)
  }

  if proof is not none {
    return auth.by_proof_lookup(proof, _ => :found(copy admin_id, Int(Role.manager)))
  }

  auth.by_hash(request.bearer(), hash => {
    owner = Accounts.whole().find_by_token<TokenOwner>("token_hash", hash) else return :unknown
    :found("{owner.id}", Int(owner.role))
  })
}

// ## Tables

pub type Accounts {}

Accounts is tables.Shared {
  name = "account"
  fixed = ["role", "station_id"]
}

pub fn accounts(_: Manager) -> sql.Writable<Accounts, sql.Everyone> { Accounts.rows() }

pub type Stations {}

Stations is tables.Shared {
  name = "station"
  fixed = ["time_zone", "tubes"]
}

pub Stations is row_ids.Table {
  Key = Int
  fn column() -> row_ids.Column { Stations.whole().ids_in("id") }
}

pub fn stations() -> sql.Writable<Stations, sql.Everyone> { Stations.rows() }

// A station's payments and visits can only be written under its lock, so their writers take turns.
pub check StationLock { pub station_id: Int }

// Fails with 404 if there's no such station.
pub fn lock_station(edit tx: Tx, id: Int) -> StationLock {
  StationLock {
    station_id: error.found(
      tx.one<Int>("select id from {Stations.rows()} where id = {id} for update")
    ),
  }
}

pub type Payments {}
Payments is tables.Shared { name = "payment" }

pub fn payments() -> sql.Rows<Payments> { Payments.rows().read_only() }

pub fn payments_to_change(lock: StationLock) -> sql.Writable<Payments, sql.Everyone> {
  Payments.rows().restrict_to("station_id = {lock.station_id}")
}

pub type Visits {}

Visits is tables.Shared {
  name = "visit"
  fixed = ["station_id", "collector_id", "at", "refill", "box_seal"]
}

// These rows have the books in them, and so what each box should hold.
pub fn visits() -> sql.Rows<Visits> { Visits.rows().read_only() }

// What was recorded at a visit, with nothing that was derived. Anyone may see this much.
pub data VisitRecord is Json, Row {
  id: Int,
  collector_id: Int,
  at: Moment,
  recorded_at: Moment,
  refill: json.AsText<Cash>,
  box_seal: Text?,
  withdrawn_at: Moment?,
  withdrawn_by: Int?,
}

pub fn visit_records(station_id: Int) -> sql.Rows<VisitRecord> {
  """
    select id, collector_id, at, recorded_at, refill, box_seal, withdrawn_at, withdrawn_by
    from {Visits.rows()} where station_id = {station_id}
    """
}

pub fn visits_to_change(lock: StationLock) -> sql.Writable<Visits, sql.Everyone> {
  Visits.rows().restrict_to("station_id = {lock.station_id}")
}

pub type Counts {}
Counts is tables.Shared { name = "box_count" }

pub fn counts(_: Auditor) -> sql.Writable<Counts, sql.Everyone> { Counts.rows() }
