// Managers choose what a station's packing lists allow for.
import error
import json { Json }
import server/db { Tx }
import server/http
import server/row_ids
import server/verbs { Verbs }
import ./access { Manager, Person }
import ./calendar { Kind }
import ./cash { Cash }
import ./stations
import ./tubes { TubeSize }

pub fn add_routes(edit router: http.Router<Text>) {
  router.query("GET /stations/:id/planning", show_settings)
  router.change("PUT /stations/:id/planning", replace_settings)
}

// `reserve` is how low each tube should be planned to get.
pub data Settings { saturdays: Bool = false, sundays: Bool = false, reserve: Cash = Cash.none() }
pub Settings is Json { is_saved = true }

// The only text in a reserve is its denominations.
pub Settings is row_ids.Searchable { skip reserve }

pub fn Settings.plays(self, kind: Kind) -> Bool {
  match kind {
    :weekday => true
    :saturday => @saturdays
    :sunday => @sundays
  }
}

// Fails with 404 if there's no such station.
pub fn find(edit tx: Tx, station_id: Int) -> Settings {
  saved = tx.one<json.AsText<Settings>>("""
    select planning from {access.stations()} where id = {station_id}
    """)
  error.found(saved).value
}

fn show_settings(_: Person, edit tx: Tx, id: Int) -> Settings { find(edit tx, id) }

fn replace_settings(_: Manager, edit tx: Tx, id: Int, new: Settings) -> Settings {
  check_reserve(new.reserve, stations.find(edit tx, id).tubes.value)
  tx.must_change("update {access.stations()} set planning = {json.AsText(new)} where id = {id}")
  new
}

fn check_reserve(reserve: Cash, sizes: [TubeSize]) {
  for denomination, count in reserve.counts {
    if not sizes.any(size => size.denomination == denomination and count <= size.capacity) {
      fail error.with_field(error.bad_request("must fit in the station's tubes"), "reserve")
    }
  }
}
