# Notes

## Rules that must always hold
1. Every denomination balances coin for coin: each coin that went into a station is in a tube, is in a box or was handed back.
2. A box passes its audit only if every denomination agrees, even when the total value already does.
3. The replay makes exact change whenever the coins in the tubes allow it, even from the reserve, and never uses a coin that isn't there.
4. A refill never exceeds a tube's capacity, whether it's planned or recorded.
5. Collectors never see a box's expected total.
6. A saved payment is counted exactly once, however wrong its date or price is, and in the right box, however late or often it's uploaded.
7. Money that's handed straight back is never also expected in a box. A canceled payment that returns exactly what it took changes no tube, no box and no list's refill.
8. A payment with an impossible date never moves another payment to a different box.
9. A list never says that it lasts, or keeps the reserve, unless just the coins that it lists did so in every run. Each run covers the missing weekdays as well as those ahead, and replays each date by a day of its own kind.
10. A list never counts on the same hours' incoming coins twice.
11. Rounding to whole rolls never takes a coin off a list, and never adds as much as a whole roll.

## Other rules
### Accounts and stations
- An account keeps its one role. A manager's own token can't see a box's contents, but a manager can make an auditor's account or take over its token.
- ADMIN_TOKEN signs in account 1 until the setting is changed. A token that's issued for that account works beside it, and outlasts such a change.
- An account may have 8 calls open at once on each copy of the server. Another gets 429, and can be sent again.
- A station has 1 to 8 tubes, each for another denomination and of up to 1000 coins. Its tubes and time zone can't be changed, so a rebuilt station is added as a new one.
- Any denomination from 1 to 100000 is accepted. In any cash, a count of 0 is the same as leaving that denomination out.

### Payments
- An upload is saved whole or not at all. It gets 409 if it skips a number (`gap`) or changes a payment (`number_reused`). A repeat is compared with what was sent, whenever it comes.
- A payment may take less than its price, and may return anything. A canceled one has a price of 0, or more than it took.
- A payment that returns exactly what it took, piece for piece, takes its number and leaves the books as they were, at any price and even with full tubes. In any other, money that has no tube is handed straight back if it's both taken and returned, up to the smaller count.
- In a sale, the customer's coins enter the tubes before their change is paid.
- Change that the books didn't have leaves any tube for it at 0, and is shown with the box as `unexplained_change`. It never comes out of the box.

### Dates
A payment's *booked time* is the one that the service goes by, to find its box and its day.
- Times are kept to the microsecond. One that's before 1970, or more than 5 minutes ahead of the server's clock, is *impossible*. That gets 400 as a visit's time or a `through`, and so does a new payment with a possible date that's after `through`.
- Payments with possible dates are booked just as if those with impossible dates weren't there. Each is booked at its own date, even if that's within an earlier `through`, unless it's set back.
- A date is *set back* if it's before the booked time of the last payment with a possible date. Its payment is booked at that time, or just after the last upload's `through` if that's later, so it never goes in a box that was already fully uploaded.
- A payment with an impossible date is booked like one that's set back, but never later than the payment after it. If that comes in a later upload, it's moved back then, to that payment's box and day. So a whole series of them may move back into a box that's been audited.
- A canceled payment's date counts like any other. So it can put the next payment in a later box or day than if nobody had canceled, or one with an impossible date before it in an earlier one. The right box comes first, so there rule 6 outranks rule 7.

### Visits
- Uploads and visits may arrive in any order, and are put in order by their times. Collectors' and stations' clocks are taken to be close enough for that. A payment at the very moment of a visit comes first, then the refill, and then the box is taken.
- A visit gets 409 `recorded` if its station already has one at that time, or its seal has been used at any station.
- A visit gets 409 `over_capacity` if the books say that its refill can't have fitted, or that it takes room that a later one used. The code is `awaiting_uploads` if the station hasn't uploaded that far and empty tubes could hold the refill.
- If a late upload shows that an accepted refill can't have fitted, the coins that didn't are expected in the box.
- A withdrawn visit leaves the books, and frees its time and seal. It stays listed, and so do its box and that box's counts.

### Audits
- A box is `uncounted`, `awaiting_uploads`, `balanced`, `mismatched` or `withdrawn`. Unexplained change doesn't affect that.
- The latest count is the one that's compared.
- An upgrade doesn't correct what an older version worked out. A payment that it put in too late a box stays there. Books in which it counted money that was handed back stand, with the boxes and tubes that follow from them, until an earlier payment or visit arrives or an earlier visit is withdrawn.
- A page of `GET /boxes` ends early if its boxes are very large, but has at least one.

### Planning settings
- A station that has never been given settings has them all false or empty.
- A count in `reserve` or `roll_sizes` gets 400, which names that field, if it's negative, is over its tube's capacity, or has no tube.

### The dates that a list covers
Dates and times of day are those of the station's time zone.
- There are three kinds of day: weekdays (Monday to Friday), Saturdays and Sundays. Weekdays are always played, and the others if they're switched on.
- Each run of the replay goes from the day of `uploaded_through`, or today if that's earlier, to the day of the next visit, which is at most 31 days ahead. Each played date counts in full.
- The weekdays from the day of `uploaded_through` up to yesterday are missing, even one that's partly uploaded. `weekdays_missing` is null if the station has never uploaded.

### The days and customers that are replayed
- Each played kind has its own history: the station's latest 20 weekdays, 4 Saturdays or 4 Sundays that have payments and are fully uploaded, however old they are.
- If a payment took less than its price, its price in the replay is what it kept: the value taken less the value returned, or 0 if that's negative.
- A payment that returned exactly what it took is left out if its price in the replay is 0, or if even full tubes couldn't make the change that it would be owed. A day with only the first sort is a day without payments, but one with the second sort still counts.
- A replayed customer pays with what they put in, less any money with no tube that was handed straight back. If that doesn't cover the price, they pay with all that they put in.
- A replayed customer is owed all the change from the price of the time. They get the largest coins that work out, or failing that, the change with the fewest of the smallest coins. If there's none, they get their money back.

### Runs
- A run starts from the tubes that the list shows, with the refill in. It plays each date with the next past day of its kind, and goes round to the oldest after the newest.
- There are as many runs as the longest history has days. The first starts each kind at its oldest day, and each later one starts each kind one further on. A kind that's switched on counts here, and in `weekend_days_replayed`, even if no run reaches it.
- When a run reaches the moment of `uploaded_through`, any tube that holds more than at the run's start goes back to that many. It reaches that moment just before that date's first customer whose booked time of day is later, or else at that date's end, even if that date is skipped.
- Nothing is replayed if there are no weekdays to replay, more than 10 weekdays are missing, or a run would reach a played kind that has no history. The list then fills every tube, whatever the roll sizes, and both counts of days replayed are 0.

### Choosing the refill
- A tube's shortfall in a run is how many coins below its reserve it is at its lowest, looking at the start and after each customer. A refill's shortfall is the sum over all tubes and runs.
- Of two refills, the better turns away fewer customers, or, if that's equal, has less shortfall.
- The list tries full tubes, untouched ones, and cuts to one tube at a time, which it keeps if they're no worse. It chooses the best of those, whatever the roll sizes.
- Each chosen count that has a roll size is then rounded up to whole rolls. One that's already whole rolls, such as 0, isn't raised.
- `keeps_reserve` is true if the listed refill has no shortfall. So with no reserve it's true, even if the list doesn't last.
