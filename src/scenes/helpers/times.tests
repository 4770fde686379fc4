// Times for the scenes. Each begins on Monday 2027-03-01 at 09:00 UTC, unless it calls `begin_at`.
import time
import server/scenarios { move_clock }

// Counts from 08:00 on that Monday.
pub fn minute(n: Int) -> Moment {
  (time.parse("2027-03-01T08:00:00Z") else panic("it's a time")) + 1m * n
}

// The same time of day, some days before the scene's Monday.
pub fn days_ago(days: Int, at: Int = 0) -> Moment { minute(at) - 24h * days }

// A time in 2027, such as "02-15 08:00". February 15 and March 1 are Mondays.
pub fn on(day_and_time: Str) -> Moment {
  time.parse("2027-{day_and_time.replace(" ", "T")}:00Z") else panic("it's a time")
}

pub fn new_year(year: Str) -> Moment {
  time.parse_moment("{year}-01-01T00:00:00Z") else panic("it's a year")
}

pub const thursday = on("03-04 09:00")
pub const thursday_afternoon = on("03-04 13:00")
pub const friday = on("03-05 09:00")

// Moves the clock on from the start of a scene.
pub fn begin_at(now: Moment) { move_clock(now - minute(60)) }

// ## For a test to draw

pub type Minute = Int where 0 <= it <= 12
pub type Hour = Int where 0 <= it <= 23
pub type DayCount = Int where 0 <= it <= 20
