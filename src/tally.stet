// Carries a station's books through any number of payments and visits. The ledger finds those in
// the database, and this is its only way to change the books.
import ./books { Books }
import ./cash { Cash, Denomination }
import ./tubes { Layout, SortedTubes }

// `books` is as it was after the refill, and before the box was taken. `spilled` counts the coins
// of the refill that didn't fit.
pub data AtVisit { books: Books, spilled: Int }

spec data Paid { taken: Cash, returned: Cash }
spec data Visited { refill: Cash, took_box: Bool, saved: Books }

pub type Tally {
  books: Books,
  opening: ProofOnly<Books>,
  payments: ProofOnly<List<Paid>> = proof_only([]),
  visits: ProofOnly<List<Visited>> = proof_only([]),
}
  // Each coin that was there at the start or has gone in since is still in the station, was handed
  // back, or is in the books of a box that has left. Unexplained change counts as having gone in.
  claim every d: Denomination {
    @opening.balance(d) + @payments.sum(paid => paid.taken.count(d)) + refilled(@visits, d)
      == @books.balance(d) + @payments.sum(paid => paid.returned.count(d)) + taken_away(@visits, d)
  }

spec fn refilled(visits: [Visited], d: Denomination) -> Int {
  visits.sum(visit => visit.refill.count(d))
}

spec fn taken_away(visits: [Visited], d: Denomination) -> Int {
  visits.sum(visit => if visit.took_box { visit.saved.box_balance(d) } else { 0 })
}

// Starts from a station's first day.
pub fn Tally.new(layout: Layout) -> Tally {
  claim every d: Denomination { result.opening.balance(d) == 0 }
  claim result.payments.is_empty() and result.visits.is_empty()

  books = Books.new(layout)
  Tally { opening: proof_only(books), books }
}

// Starts from the books that were saved with a visit.
pub fn Tally.resume(take saved: Books, took_box: Bool) -> Tally {
  claim identical(result.opening, result.books)
  claim result.payments.is_empty() and result.visits.is_empty()

  if took_box { saved.replace_box() }
  Tally { opening: proof_only(saved), books: saved }
}

pub fn Tally.levels(self) -> SortedTubes { @books.levels() }

pub fn Tally.record_payment(edit self, taken: Cash, returned: Cash) {
  claim identical(@payments, old @payments + [Paid { taken, returned }])
  claim identical(@visits, old @visits) and identical(@opening, old @opening)

  // The balance alone would let money that was handed back be both in the box and unexplained.
  spec is_all_returned = every d: Denomination { returned.count(d) == taken.count(d) }
  claim if is_all_returned { identical(@books, old @books) }
  claim if not is_all_returned {
    every d: Denomination {
      room = (old @books).capacity(d) - (old @books).in_tube(d)
      not_boxed = if (old @books).capacity(d) > 0 { room } else { returned.count(d) }
      @books.in_box(d) == (old @books).in_box(d) + max(taken.count(d) - not_boxed, 0)
    }
  }

  @books.record_payment(taken, returned)
  @payments = proof_only(@payments + [Paid { taken, returned }])
}

// Returns what's to be saved with the visit.
pub fn Tally.record_visit(edit self, refill: Cash, takes_box: Bool) -> AtVisit {
  claim identical(
    @visits,
    old @visits + [Visited { refill, took_box: takes_box, saved: result.books }],
  )
  claim identical(@payments, old @payments) and identical(@opening, old @opening)

  claim every d: Denomination {
    result.books.balance(d) == (old @books).balance(d) + refill.count(d)
  }

  claim result.spilled >= 0
  claim (result.spilled == 0) == every d: Denomination {
    (old @books).in_tube(d) + refill.count(d) <= (old @books).capacity(d)
  }

  // The box that goes in is empty, so no coin is expected in two of them.
  claim if takes_box {
    every d: Denomination { @books.balance(d) == result.books.in_tube(d) }
  }

  // Stopping here and starting again from what's saved is the same as carrying on.
  claim identical(@books, Tally.resume(copy result.books, takes_box).books)

  spilled = @books.receive(refill)
  saved = copy @books
  if takes_box { @books.replace_box() }
  @visits = proof_only(@visits + [Visited { refill, took_box: takes_box, saved }])
  AtVisit { books: saved, spilled }
}
