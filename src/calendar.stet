// The kinds of day. A date is only ever replayed by a past day of its own kind.
import time { Date }

pub type Kind = weekday | saturday | sunday

pub fn Kind.of(date: Date) -> Kind {
  // Day 0 was a Thursday.
  claim (result == :saturday) == (date.day_number().floor_mod(7) == 2)
  claim (result == :sunday) == (date.day_number().floor_mod(7) == 3)

  match date.weekday() {
    6 => :saturday
    7 => :sunday
    else => :weekday
  }
}
