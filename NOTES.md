# Notes

## Rules that must always hold
1. Every denomination balances coin for coin: each coin that went into a station is in a tube, is in a box or was handed back. Money that was handed straight back is never also expected in a box.
2. A box passes its audit only if every denomination agrees, even when the total value already does.
3. The replay makes exact change whenever the coins in the tubes allow it, and never uses a coin that isn't there.
4. A refill never exceeds a tube's capacity, whether it's planned or recorded.
5. Collectors never see a box's expected total.
6. A payment is counted once, and in the right box, however late or often it's uploaded.
7. A canceled payment that returns exactly what it took changes no tube, no box and no list's refill.
8. A list never says that it lasts unless its replay covered the missing weekdays as well as those ahead.
9. A saved payment's coins are in the books exactly once, however wrong its date or price is.
10. A list never says that it lasts, or keeps the reserve, unless just the coins that it lists did so in every run, with each played date replayed by a day of its own kind.
11. The reserve is never held back from a replayed customer who needs it for change.
12. Rounding to whole rolls never takes a coin off a list, and never adds as much as a whole roll.
13. A station with no roll sizes gets just the coins that were chosen, and their verdicts.
14. A list never counts on the same hours' incoming coins twice.
15. A payment with an impossible date never moves another payment to a different box.

## Other rules
### Accounts and stations
- An account keeps its one role. Only auditors see a box's contents. A manager's own token doesn't, but a manager can make an auditor's account or take over its token.
- ADMIN_TOKEN signs in account 1 until the setting is changed. A token that's issued for that account works beside it, and outlasts such a change.
- An account may have 8 calls open at once on each copy of the server. Another gets 429, and can be sent again.
- A station has 1 to 8 tubes, each for another denomination and of up to 1000 coins. Its tubes and time zone can't be changed, so a rebuilt station is added as a new one.
- Money that has no tube goes to the box, unless it's handed straight back. Any denomination from 1 to 100000 is accepted, and a payment's price and what it takes are each from 0 to 1000000. An upload with an amount out of range gets 400.

### Uploads and visits
- Times are kept to the microsecond. One that's before 1970, or more than 5 minutes ahead of the server's clock, is impossible. That gets 400 as a visit's time or a `through`, and so does a new payment with a possible date that's after `through`.
- An upload is saved whole or not at all. It gets 409 if it skips a number (`gap`) or changes a payment (`number_reused`). A repeat is compared with what was sent, and an unchanged one is harmless whenever it comes.
- A payment may take less than its price, and may return anything. A canceled one has a price of 0, or more than it took.
- A payment that returns exactly what it took, piece for piece, changes no tube or box and adds no unexplained change. That's so at any price, and with full tubes. It still takes its number.
- In any other payment, money that has no tube is handed straight back if it's both taken and returned, up to the smaller count. Any more that's returned is unexplained change.
- In a sale, the customer's coins enter the tubes before their change is paid.
- Change that the books didn't have leaves its tube at 0, and is shown with the box as `unexplained_change`.
- Payments with possible dates are booked just as if those with impossible dates weren't there. One that's dated before the last one's booked time is set back. It's booked at that time, or just after the last upload's `through` if that's later, so it never goes in a box that was already fully uploaded.
- A payment with an impossible date is booked like one that's set back, but never later than the payment after it. If that comes in a later upload, it's moved back then, to that payment's box and day. Only in that way can it go in a box that was already fully uploaded.
- A payment that an older version put in a later box, because of an impossible date before it, stays there.
- If the first payment of a station's first upload has an impossible date, nothing dates it, so it's booked at the start of 1970.
- A canceled payment's date counts like any other. So it can put the next payment in a later box or day than if nobody had canceled, or one with an impossible date before it in an earlier one. The right box comes first, so there rule 6 outranks rule 7.
- A payment that's dated within an earlier `through`, and isn't set back, is late and keeps its time.
- A payment is put before or after a visit by their times. Collectors' and stations' clocks are taken to be close enough for that.
- Uploads and visits may arrive in any order. A payment at the very moment of a visit comes first, then the refill, and then the box is taken.
- A visit gets 409 `recorded` if its station already has one at that time, or its seal has been used at any station.
- A visit gets 409 `over_capacity` if the books say that its refill can't have fitted, or that it takes room that a later one used. The code is `awaiting_uploads` if the station hasn't uploaded that far and empty tubes could hold the refill, and then it's worth sending again.
- If a late upload shows that an accepted refill can't have fitted, the coins that didn't are expected in the box.
- A withdrawn visit leaves the books, and frees its time and seal. It stays listed, and so do its box and that box's counts.

### Audits
- A box is `uncounted`, `awaiting_uploads`, `balanced`, `mismatched` or `withdrawn`. Unexplained change doesn't affect that.
- A visit's books are kept as they were worked out, even by a version that counted money handed back. They're worked out again when an earlier payment or visit arrives, or an earlier visit is withdrawn. Until then its box, and the tubes that follow from it, keep that version's figures.
- A page of `GET /boxes` ends early if its boxes are very large. It still has at least one box, and its `next` leads on to the rest.
- The latest count is the one that's compared. A late record can change what's expected after a count, so each count keeps what was expected at its time.

### Planning settings
- A `PUT` replaces all four settings. One that's left out is false or empty, as they all are for a station that's never been given any. They affect only that station's packing lists.
- A reserve gets 400 if it's negative, is over its tube's capacity, or has no tube. As in any cash, a count of 0 is the same as leaving that denomination out, so it needs no tube and isn't shown.
- `roll_sizes` says how many coins are in a roll of each denomination. It's checked as a reserve is, and its 400 names `roll_sizes`. It's empty in settings that were saved without it. A recorded refill needn't be whole rolls.

### Packing lists
- There are three kinds of day: weekdays (Monday to Friday), Saturdays and Sundays. Weekdays are always played, and the others if they're switched on.
- The next visit is at most 31 days ahead. Each played date from today to that day counts in full, by the station's time zone.
- The weekdays from the day of `uploaded_through` up to yesterday are missing, by the station's time zone. A partly uploaded one counts in full. `weekdays_missing` is null if the station has never uploaded.
- Each run of the replay goes from the day of `uploaded_through`, or today if that's earlier, to the day of the next visit, and skips the kinds that are switched off. It starts from the tubes that the list shows, with the refill in, and the refill has to fit those tubes.
- When a run reaches the moment of `uploaded_through`, any tube that holds more than at the run's start, with the refill in, goes back to that many. The others stay as they are. It reaches that moment just before that date's first customer whose booked time of day is later, by the station's time zone, or else at that date's end, even if that date is skipped.
- Each played kind has its own history: the station's latest 20 weekdays, 4 Saturdays or 4 Sundays that have payments and are fully uploaded, however old they are. A run plays each date with the next past day of its kind, and goes round to the oldest after the newest.
- There are as many runs as the longest of those histories has days. The first starts each kind at its oldest day, and each later one starts each kind one further on. A kind that's switched on counts here, and in `weekend_days_replayed`, even if no run reaches it. The three `weekdays_` fields count only weekdays.
- If a payment took less than its price, its price in the replay is what it kept: the value taken less the value returned, or 0 if that's negative.
- A payment whose price in the replay is 0, and that returns exactly what it took, is left out of it. A day with only those is a day without payments.
- A payment is also left out if it returned exactly what it took, and even full tubes couldn't make the change that it would be owed in the replay. Its day still counts as a day with payments.
- A replayed customer pays with what they put in, less any money with no tube that was handed straight back. If that doesn't cover the price, the sale was refused, and they pay with all that they put in.
- A replayed customer is owed all the change from the price of the time. They get the largest coins that work out, or failing that, the change with the fewest of the smallest coins. If there's none, they get their money back.
- A tube's shortfall in a run is how many coins below its reserve it is at its lowest, looking at the start, with the refill in, and after each customer. A refill's shortfall is the sum over all tubes and runs.
- Of two refills, the better turns away fewer customers, or, if that's equal, has less shortfall.
- The list tries full tubes, untouched ones, and cuts to one tube at a time, which it keeps if they're no worse. It chooses the best of those, whatever the roll sizes, and looks no harder for a refill than that.
- Each chosen count that has a roll size is then rounded up to whole rolls, and is still listed in coins. One that's already whole rolls, such as 0, stays as it is. If the tube has no room for the whole rolls, the list fills it and no more, since rule 4 comes first.
- A list is rounded even if that makes it worse, and its verdicts then say so.
- `lasts` is true if every customer of every run got change with the listed refill, which is the rounded one.
- `keeps_reserve` is true if the listed refill has no shortfall. So with no reserve it's true, even if the list doesn't last.
- `runs_out_on` is the earliest date on which any run turns a customer away, with the listed refill, or null if none does. It may be before today.
- Nothing is replayed if there are no weekdays to replay, more than 10 weekdays are missing, or a run would reach a played kind that has no history. The list then fills every tube, whatever the roll sizes, `lasts`, `keeps_reserve` and `runs_out_on` are null, and both counts of days replayed are 0.
