// Managers choose what a station's packing lists allow for.
import error
import json { Json }
import server/db { Tx }
import server/http
import server/row_ids
import server/verbs { Verbs }
import ./access { Manager, Person }
import ./calendar { Kind }
import ./cash { Cash }
import ./stations
import ./tubes { TubeSize }

pub fn add_routes(edit router: http.Router<Text>) {
  router.query("GET /stations/:id/planning", show_settings)
  router.change("PUT /stations/:id/planning", replace_settings)
}

// `reserve` is how low each tube should be planned to get, and `roll_sizes` is how many coins of
// each denomination come in a roll.
pub data Settings {
  saturdays: Bool = false,
  sundays: Bool = false,
  reserve: Cash = Cash.none(),
  roll_sizes: Cash = Cash.none(),
}

pub Settings is Json { is_saved = true }

// The only text in these is their denominations.
pub Settings is row_ids.Searchable {
  skip reserve
  skip roll_sizes
}

pub fn Settings.plays(self, kind: Kind) -> Bool {
  match kind {
    :weekday => true
    :saturday => @saturdays
    :sunday => @sundays
  }
}

// Fails with 404 if there's no such station.
pub fn find(edit tx: Tx, station_id: Int) -> Settings {
  saved = tx.one<json.AsText<Settings>>("""
    select planning from {access.stations()} where id = {station_id}
    """)
  error.found(saved).value
}

fn show_settings(_: Person, edit tx: Tx, id: Int) -> Settings { find(edit tx, id) }

fn replace_settings(_: Manager, edit tx: Tx, id: Int, new: Settings) -> Settings {
  sizes = stations.find(edit tx, id).tubes.value
  check_fits("reserve", new.reserve, sizes)
  check_fits("roll_sizes", new.roll_sizes, sizes)
  tx.must_change("update {access.stations()} set planning = {json.AsText(new)} where id = {id}")
  new
}

fn check_fits(field: Literal, coins: Cash, sizes: [TubeSize]) {
  for denomination, count in coins.counts {
    if not sizes.any(size => size.denomination == denomination and count <= size.capacity) {
      fail error.with_field(error.bad_request("must fit in the station's tubes"), "{field}")
    }
  }
}
