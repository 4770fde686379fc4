// The kinds of day, and the time by a station's own time zone.
import time { Date }
import zone { Zone }

// A date is only ever replayed by a past day of its own kind.
pub type Kind = weekday | saturday | sunday

pub fn Kind.of(date: Date) -> Kind {
  // Day 0 was a Thursday.
  claim (result == :saturday) == (date.day_number().floor_mod(7) == 2)
  claim (result == :sunday) == (date.day_number().floor_mod(7) == 3)

  match date.weekday() {
    6 => :saturday
    7 => :sunday
    else => :weekday
  }
}

// What a wall clock shows. Unlike a `zone.LocalTime`, it keeps the microseconds.
pub data WallTime { date: Date, time_of_day: Duration }

pub fn WallTime.new(local: Zone, at: Moment) -> WallTime {
  shown = at + 1s * local.offset_at(at).seconds
  WallTime { date: time.date(shown), time_of_day: shown - shown.round_down(24h) }
}

pub fn WallTime.is_later_than(self, other: WallTime) -> Bool {
  claim result
    == if @date == other.date { @time_of_day > other.time_of_day } else { @date > other.date }

  (@date, @time_of_day) > (other.date, other.time_of_day)
}
