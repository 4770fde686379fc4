// Managers add accounts for people and stations, and hand out their tokens.
import error
import json { Json }
import sql { Row }
import server/auth
import server/db { Page, Tx }
import server/http { Created }
import server/owned
import server/row
import server/verbs { Verbs }
import ./access { Manager, Role }
import ./stations { Name }

pub fn add_routes(edit router: http.Router<Text>) {
  router.read("GET /accounts", list_accounts)
  router.change("POST /accounts", add_account)

  // A token is never stored, so a retry can't be sent the same one. It gets a new one.
  router.change("POST /accounts/:id/token", replace_token, key: :ignored)
}

data Account is Json, Row { id: Int, name: Text, role: Role, station_id: Int? }

fn list_accounts(manager: Manager, paging: owned.Wanted<100>) -> Page<Account> {
  db.page<Account>(access.accounts(manager), "id", paging.page())
}

data NewAccount is Json { name: Name, role: Role, station_id: Int? = none }
data Added is Json, Row { id: Int }

fn add_account(manager: Manager, edit tx: Tx, new: NewAccount) -> Created<Added> {
  if (new.role == :station) != (new.station_id is not none) {
    fail error.bad_request("a station's account needs a station_id, and no other may have one")
  }

  if new.station_id is some(id) { _ = stations.find(edit tx, id) }

  Created(row.required(tx.execute_one<Added>("""
    insert into {access.accounts(manager)} (name, role, station_id)
    values ({new.name}, {new.role}, {new.station_id}) returning id
    """)))
}

// The account's last token stops working, so this is also how to shut someone out.
fn replace_token(manager: Manager, edit tx: Tx, id: Int) -> http.Response {
  token = auth.new_token()
  tx.must_change("update {access.accounts(manager)} set token_hash = {token.hash} where id = {id}")
  http.json_with_token(201, "token", token)
}
