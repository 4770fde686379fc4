// The kinds of day, and dates and times by a station's own time zone.
import time { Date }
import zone { Zone }

// A date is only ever replayed by a past day of its own kind. Each kind covers a range of the days
// of the week, where Monday is 1.
pub table Kind | first_day: Int | last_day: Int {
  weekday      | 1              | 5
  saturday     | 6              | 6
  sunday       | 7              | 7
}

pub fn Kind.days_per_week(self) -> Int { @last_day - @first_day + 1 }

fn Kind.of_day(day_of_week: Int) -> Kind {
  Kind.all.first_where(kind => kind.first_day <= day_of_week <= kind.last_day)
    else panic("each day of the week has a kind")
}

pub fn Kind.of(date: Date) -> Kind {
  // Day 0 was a Thursday.
  claim (result == :saturday) == (date.day_number().floor_mod(7) == 2)
  claim (result == :sunday) == (date.day_number().floor_mod(7) == 3)

  Kind.of_day(date.weekday())
}

// The dates that a packing list is made for. `unfinished` is the first that the station hasn't
// fully uploaded, and is none if it has never uploaded.
pub data Dates { unfinished: Date?, today: Date, next_visit: Date }
  where today.day_number() <= next_visit.day_number()

// They end yesterday, and one that's partly uploaded counts in full.
pub fn Dates.weekdays_missing(self) -> Size? {
  @unfinished.map(first => count_weekdays(first, time.days_between(first, @today)))
}

// Both days count in full, since either visit may be at any hour.
pub fn Dates.weekdays_ahead(self) -> Size {
  count_weekdays(@today, time.days_between(@today, @next_visit) + 1)
}

fn count_weekdays(first: Date, days: Int) -> Size {
  claim result == weekdays_in(first.day_number(), first.day_number() + days)

  var count: Size = 0
  for i in 0..days {
    if Kind.of_day((first.weekday() - 1 + i) % 7 + 1) == :weekday { count += 1 }
  }

  count
}

// Among the days from `start` up to but not including `end`. Day 0 was a Thursday.
pub spec fn weekdays_in(start: Int, end: Int) -> Int {
  range_list(start, end).count(day => (day + 3).floor_mod(7) < 5)
}

// What a wall clock shows. Unlike a `zone.LocalTime`, it keeps the microseconds.
pub data WallTime { date: Date, time_of_day: Duration }

pub fn WallTime.new(local: Zone, at: Moment) -> WallTime {
  shown = at + 1s * local.offset_at(at).seconds
  WallTime { date: time.date(shown), time_of_day: shown - shown.round_down(24h) }
}

pub fn WallTime.is_later_than(self, other: WallTime) -> Bool {
  claim result
    == if @date == other.date { @time_of_day > other.time_of_day } else { @date > other.date }

  (@date, @time_of_day) > (other.date, other.time_of_day)
}
