// Who is calling, and which rows they may reach.
import keys
import sql
import server/auth
import server/http { Staff }
import server/row_ids
import server/tables

// ## Callers

// The library lets in staff by rank, so manager has to come last.
pub type Role = station | collector | auditor | manager

pub type Manager = Staff<Text>

const admin_id: Str = "1"

pub fn sign_in(request: http.SignInRequest, admin_token: keys.Key) -> auth.SignIn<Text> {
  proof = auth.verify_key("ADMIN_TOKEN", request.bearer(), admin_token) catch e {
    return auth.key_unavailable(e)
  }

  auth.by_proof_lookup(proof, _ => :found(copy admin_id, Int(Role.manager)))
}

// ## Tables

pub type Stations {}

Stations is tables.Shared {
  name = "station"
  fixed = ["time_zone", "tubes"]
}

pub Stations is row_ids.Table {
  Key = Int
  fn column() -> row_ids.Column { Stations.whole().ids_in("id") }
}

pub fn stations() -> sql.Writable<Stations, sql.Everyone> { Stations.rows() }
