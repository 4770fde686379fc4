// Leaves out of a history the customers who got all their money back, and whom no refill could have
// served. They would make every list fail, and so hide the real warnings.
import ./calendar { Kind }
import ./change
import ./customers { Customer }
import ./history { Day, History }
import ./replay { can_get_change }
import ./tubes { Tube, topped_up, with_coins }

// A day that's left with nobody is still a day to replay.
pub fn without_unservable(past: History, tubes: [Tube]) -> History {
  claim result.uploaded_through == past.uploaded_through
  claim every kind: Kind {
    result.days(kind).size == past.days(kind).size and every i, day in past.days(kind) {
      result.days(kind)[i] == day.filter(customer => not is_unservable(tubes, customer))
    }
  }

  History {
    weekdays: servable_on(past.weekdays, tubes),
    saturdays: servable_on(past.saturdays, tubes),
    sundays: servable_on(past.sundays, tubes),
    uploaded_through: past.uploaded_through,
  }
}

fn servable_on(days: [Day], tubes: [Tube]) -> List<Day> {
  days.map(day => day.filter(customer => not is_unservable(tubes, customer)))
}

fn is_unservable(tubes: [Tube], customer: Customer) -> Bool {
  spec when_full = tubes.map(tube => tube.with_more(tube.capacity))
  claim result
    == (customer.got_all_back
      and not any picked: List<Int> { change.is_change(when_full, picked, customer.change_due) })

  // Nobody is left out whom some refill would have served.
  claim every refill: List<Size> {
    if can_get_change(with_coins(tubes, refill), customer) { not result }
  } by {
    spec available = with_coins(with_coins(tubes, refill), customer.coins)
    prove every picked: List<Int> {
      if change.is_change(available, picked, customer.change_due) {
        change.is_change(when_full, picked, customer.change_due)
      }
    } by {
      change.fuller_tubes_will_do(available, when_full, picked, customer.change_due)
    }
  }

  if not customer.got_all_back { return false }
  full = topped_up(tubes, tubes.map(tube => tube.room()))
  change.make(full, customer.change_due) is none
}
