// The pay stations, and how each is built.
import error
import json { Json }
import sql { Row }
import time { Date }
import tzdata
import zone
import server/db { Page, Tx }
import server/http { Created }
import server/owned
import server/row_ids { Id }
import server/verbs { Verbs }
import ./access { Manager, Person, Stations }
import ./tubes { Layout }

pub fn add_routes(edit router: http.Router<Text>) {
  router.read("GET /stations", list_stations)
  router.change("POST /stations", add_station)
}

pub type Name = Text where 1 <= it.char_count() <= 100

data NewStation is Json { name: Name, time_zone: Name, tubes: Layout }

pub data Station is Json, Row {
  id: Id<Stations>,
  name: Text,
  time_zone: Text,
  tubes: json.AsText<Layout>,
  uploaded_through: Moment?,
}

pub fn Station.zone(self) -> zone.Zone {
  tzdata.load(@time_zone) else panic("the zone was checked when the station was added")
}

// Whether the station has said that it has sent every payment up to that moment.
pub fn Station.has_uploaded(self, moment: Moment) -> Bool {
  @uploaded_through is some(through) and through >= moment
}

// The first day that the station hasn't fully uploaded, by its own time zone.
pub fn Station.unfinished_day(self) -> Date? {
  @uploaded_through.map(through => @zone().to_local(through).date)
}

// A client's clock may be a little ahead of ours.
const clock_tolerance = 5m

// Whether anything can have happened at a station at that time.
pub fn is_possible_time(at: Moment, now: Moment) -> Bool {
  Moment.epoch() <= at <= now + clock_tolerance
}

pub fn check_time(field: Literal, at: Moment) {
  if not is_possible_time(at, Clock.now()) {
    fail error.with_field(error.bad_request("must be a time from 1970 to now"), "{field}")
  }
}

// Fails with 404 if there's no such station.
pub fn find(edit tx: Tx, id: Int) -> Station {
  error.found(tx.find<Station>(access.stations(), id))
}

fn list_stations(_: Person, paging: owned.Wanted<100>) -> Page<Station> {
  db.page<Station>(access.stations(), "id", paging.page())
}

fn add_station(_: Manager, edit tx: Tx, new: NewStation) -> Created<Station> {
  _ = error.check_field("time_zone", tzdata.load(new.time_zone), "isn't a known time zone")

  Created(
    tx.execute_one<Station>("""
      insert into {access.stations()} (name, time_zone, tubes)
      values ({new.name}, {new.time_zone}, {json.AsText(new.tubes)})
      on conflict (name) do nothing returning *
      """)
      else fail error.conflict("another station has that name", code: "name_taken")
  )
}
