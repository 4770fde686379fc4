// Gives each payment the time that decides its box and its day, which is its booked time.
//
// That's usually the date that the station sent. But the numbers give the true order, so a date
// that's before the last possible one shows that the station's clock was wrong, as an impossible
// date does. Such a payment is booked at the earliest time that the uploads allow.
import time
import ./stations { Station }

// `last_possible_at` is the booked time of the last payment, up to this one, with a possible date.
pub data Booking { booked_at: Moment, last_possible_at: Moment }

// Claims use this, so that they also check `stations.is_possible_time`.
pub spec fn is_possible(date: Moment, now: Moment) -> Bool { Moment.epoch() <= date <= now + 5m }

// Books an upload's new payments, given the `last_possible_at` of the payment before them.
pub fn book(
  station: Station,
  sent_dates: [Moment],
  last_possible_at: Moment,
  now: Moment,
) -> List<Booking> {
  claim result.size == sent_dates.size
  claim every j, booking in result {
    last_possible_at <= booking.booked_at
      and every i in 0..j { result[i].booked_at <= booking.booked_at }
  }

  // A payment with a possible date is booked by the last such payment, whatever came in between.
  claim every i, booking in result {
    previous = if i == 0 { last_possible_at } else { result[i - 1].last_possible_at }
    earliest = if station.uploaded_through is some(through) {
      max(previous, through + 1us)
    } else {
      previous
    }

    if is_possible(sent_dates[i], now) {
      booking.booked_at == (if sent_dates[i] >= previous { sent_dates[i] } else { earliest })
        and booking.last_possible_at == booking.booked_at
    } else {
      booking.booked_at
          == (if i + 1 < result.size { min(earliest, result[i + 1].booked_at) } else { earliest })
        and booking.last_possible_at == previous
    }
  }

  // No date can push a payment into the future, where it would take every later one with it.
  claim every booking in result {
    booking.booked_at <= max(last_possible_at, now + 5m)
      or (station.uploaded_through is some(through) and booking.booked_at <= through + 1us)
  }

  // One whose time had to be moved only goes in a box that was already fully uploaded if its date
  // is impossible, and the next payment goes there. Nothing comes after the last Moment, some
  // 18,000 years from now, but no upload may be dated that late.
  claim if not station.has_uploaded(Moment.from_ms(time.max_millis)) {
    every i, booking in result {
      booking.booked_at == sent_dates[i]
        or not station.has_uploaded(booking.booked_at)
        or (not is_possible(sent_dates[i], now)
          and i + 1 < result.size
          and booking.booked_at == result[i + 1].booked_at)
    }
  }

  // `through` covers its own moment too, and times are kept to the microsecond.
  first_unsent = station.uploaded_through.map(through => through + 1us) else last_possible_at
  var bookings = book_by_earlier_payments(sent_dates, last_possible_at, first_unsent, now)
  give_way_to_later_payments(edit bookings)
  bookings
}

// A clock that was set back may still be behind, so it takes later payments along. An impossible
// date says nothing about them, so it leaves `last_possible_at` as it was.
fn book_by_earlier_payments(
  sent_dates: [Moment],
  last_possible_at: Moment,
  first_unsent: Moment,
  now: Moment,
) -> List<Booking> {
  var bookings = List<Booking>(), last_possible = last_possible_at
  for done, date in sent_dates {
    invariant last_possible
      == if done == 0 { last_possible_at } else { bookings[done - 1].last_possible_at }
    invariant every i, booking in bookings {
      previous = if i == 0 { last_possible_at } else { bookings[i - 1].last_possible_at }
      was_possible = is_possible(sent_dates[i], now)
      keeps_date = was_possible and sent_dates[i] >= previous
      booking.booked_at == (if keeps_date { sent_dates[i] } else { max(previous, first_unsent) })
        and booking.last_possible_at == (if was_possible { booking.booked_at } else { previous })
        and last_possible_at <= previous
    }

    has_possible_date = stations.is_possible_time(date, now)
    booked_at = if has_possible_date and date >= last_possible {
      date
    } else {
      max(last_possible, first_unsent)
    }

    if has_possible_date { last_possible = booked_at }
    bookings.push(Booking { booked_at, last_possible_at: last_possible })
  }

  bookings
}

// Moves back each payment that's booked after the one that follows it. Only one with an impossible
// date can be.
fn give_way_to_later_payments(edit bookings: List<Booking>) {
  proved require every i, booking in bookings {
    booking.last_possible_at <= booking.booked_at
      and (i == 0 or bookings[i - 1].last_possible_at <= booking.last_possible_at)
  }

  // None moves back past the last possible date, so one with a possible date doesn't move at all.
  claim every booking in bookings { booking.last_possible_at <= booking.booked_at }

  spec unmoved = bookings
  for next in reverse 1..bookings.size {
    invariant every i, booking in bookings {
      booking.booked_at
          == (if next <= i + 1 < bookings.size {
            min(unmoved[i].booked_at, bookings[i + 1].booked_at)
          } else {
            unmoved[i].booked_at
          })
        and booking.last_possible_at == unmoved[i].last_possible_at
        and booking.last_possible_at <= booking.booked_at
    }

    bookings[next - 1].booked_at = min(bookings[next - 1].booked_at, bookings[next].booked_at)
  }
}
