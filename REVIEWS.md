# Reviews

## 2027-01-07, at 0e3bd43
Two bugs, both in the dating of payments. None was found in whole rolls, the replay, the audits or the roles.

Unless an example says otherwise, today is Thursday 2027-01-07 and the next visit is a week later. A station is in UTC, has one tube, for 100 coins of 20, and began with a refill of 40 on 2026-12-01. A sale has a price of 180, takes a 200 and returns a 20.

### Bugs
**1. One bad date among late payments puts the correctly dated ones after it in the wrong box.**
- Input: box A is taken on Tuesday 01-05 at 06:00, and box B on Wednesday at 06:00. The station uploads no payments, through Wednesday 00:00. Then it uploads five late sales from Monday, through Thursday 00:00. They're dated 08:00, `2099-01-01T00:00:00Z`, 10:00, 11:00 and 12:00. The auditor counts five 200s in A and none in B.
- Right answer: A expects at least the four sales that have good dates. NOTES.md says that an impossible date "has no effect on the payments after it", and that a late payment which isn't dated before the last one "keeps its time". Rule 6 promises the right box, however late the upload.
- What it did: the upload got 200. A expects `{"200": 1}` and B expects `{"200": 4}`, and both are `mismatched`. So sales 3 to 5 are expected in a box that went in the day after they were made.
- It's the same if sale 2 is dated 1969, or Monday 07:59:59, as from a clock that's corrected by a second. Both boxes balance if sale 2 is dated 09:00, or if the earlier `through` is Monday 00:00.

**2. A date before 4713 BC stops a station's uploads (minor, since it takes a garbled clock).**
- Input: sale 1 is dated `-005000-01-01T00:00:00Z`, and is uploaded through Thursday 00:00.
- Right answer: 200 and `next_number` 2, as for `-004000-01-01T00:00:00Z` and `+012027-01-01T00:00:00Z`. NOTES.md says that a payment dated before 1970 is booked.
- What it did: 400 `a value is invalid`, which names no payment or field. Sale 2 then got 409 `gap`.

### For the owner to decide
Each of these follows NOTES.md or README.md, but could hurt someone. All were seen on the running server.

1. **A list can say that it lasts when the station is about to run out.** The replay has today's refill in the tubes during the missing days too. A station has twelve 20s and an empty tube of 100s, and is uploaded through Tuesday 00:00. Each day one customer is owed 100 and one is owed 20. The list is `{"100": 8}`, and `lasts` is true. But with no 100s, those two days used up all the 20s, so today's customer who's owed 20 gets nothing.
2. **An offline station can get an empty list when it's empty.** Its tube was full at its last upload, and it pays out ten coins each weekday. With 10 weekdays missing the refill is `{}` and `lasts` is false. With 12 missing, "fills every tube" is also `{}`. A collector who refills it anyway gets 409 `awaiting_uploads`, so the box that they took isn't recorded either.
3. **A date that's too late, but has passed by the time of the upload, takes the later payments with it.** Of five Monday sales uploaded on Thursday, the second is dated Wednesday. Monday's box expects one 200, and the next box four. README.md's limits only warn of a clock that's set back.
4. **A clock that's set back a little unbalances an audited box.** A box taken at 06:00 was `balanced`, with uploads through 06:10. A later sale dated 05:30 made it `mismatched`.
5. **A collector can clear a shortage by backdating a visit.** A box expected ten 200s, held six, and was `mismatched`. The collector then recorded a made-up box from the day before, and the first became `balanced`. The four missing coins are expected in the made-up box, which stays `uncounted` until someone asks for it.
6. **A first payment with an impossible date shrinks the early lists.** With ten sales on Monday the refill is 30. With a first sale dated 2099 before them, it's 3 and `lasts` is true, since 1970-01-01 is replayed as a quiet day.
7. **One unreadable payment still stops a station's uploads.** A price of -1 gets 400, and so does a date of `0000-00-00T00:00:00Z` or one in the year 30000. The next payment gets `gap`.
8. **An accepted refill can turn out not to have fitted.** A refill of 60 was accepted before an upload showed that customers had put in five 20s. The box then expects those five, and the visit shows no sign of it.
9. **Rounding can turn a list that lasts into one that doesn't** (NOTES.md's second question). A station has one 10, three 20s and no 50s, in tubes for 1, 3 and 3. Its customers are owed 50, 60 and 10, and the next visit is today. `{"50": 1}` lasts, and with rolls of 2, `{"50": 2}` doesn't. This never happened in the 400 drawn stations below.
10. **A list may still break a roll** (NOTES.md's first question). With room for 28 and rolls of 25, a count of 26 becomes 28.
11. **Switching on Sundays at a lot with no Sunday sales ends its planning.** A refill of 30 that lasted became 70, with `lasts` null.

### What was tried
- 400 drawn stations in five time zones, compared with a separate model: tubes, boxes, unexplained change, rounding and each list's three verdicts. They had cancellations, refunds, weekends, reserves and rolls, and repeated uploads that raced each other and a withdrawal. All agreed.
- Odd dates, time zones, seals, settings, amounts and query strings, and the limits of `next_visit`.
- A stranger and each role on eight routes, a collector reusing an auditor's idempotency key, and eight refills of one tube at once.
- Killing the server during an upload of 60,000 payments, and sending them all again. Each was counted once, and settings and counts were kept.
- Month-ahead lists at 1000 payments a day, for seven mixes of tubes, coins and large notes. The slowest took 3.2 s.
- Not tried: the README's limits on boxes with over 32 kinds, and databases from older versions.

## 2027-01-07, second review, at e913f2d
One minor bug, in the time that a packing list takes. The code is the same as in the review above, so that review's two bugs still stand, and its defaults apply here too. The first two points for the owner could hurt more users than the bug.

### Bugs
**1. A busy station with a gap in its coins gets no packing list for a month ahead (minor, since it takes an unusual set of tubes).**
- Input: a station has tubes for 1000 coins each of 1, 5, 10 and 500, which were filled on 2026-11-08. On each of the last 28 days, 1000 customers paid a price of 550 with a 1000, and got the largest coins that were left as change. It's uploaded through Thursday 00:00, Saturdays and Sundays are switched on, and the next visit is 2027-02-07.
- Right answer: a list, in seconds. All of this is within the limits. For as many payments and twice the tubes, README.md gives 4 to 7 seconds, and half as much again with weekends.
- What it did: 504 `the request took too long` after 30 s, with nothing else running. With weekends off it answered in 22 s, where a station with eight tubes from 1 to 200 took 4 s.
- With a price of 1100, paid with 1000s and 10000s, it got 504 with weekends on, and also with weekends off and 10 weekdays missing. A list for a week ahead, with weekends, took 10 s. With tubes for 50 and 100 as well, the month took 2 s.

### For the owner to decide
Each of these follows NOTES.md or README.md, but could hurt someone. All were seen on the running server.

1. **A list that's made at midday can say that it lasts at a steady station that runs out that evening.** Coins that came in this morning are in the tubes, and are then replayed as well. A station began with 15 coins. From Monday to Wednesday, one customer pays a price of 200 with ten 20s at 07:00, and there are 15 sales at 18:00. The next visit is Friday. Uploaded through Thursday 00:00, the list is `{"20": 10}`. Once Thursday's morning is uploaded too, it's `{}` and `lasts` is true, but the evening's 15 sales find only ten coins. No days are missing.
2. **Coins that are in the books but not in the tube go unnoticed, and block the refill that's needed.** A refill of 60 is recorded on Monday at 06:00, but never put in. Monday's 40 sales empty the tube, and five sales on each of the next two days return no change. The books still show 60, a list with the next visit today is `{}` and `lasts` is true, and the box is `balanced`. A refill of 100 into the empty tube gets 409 `over_capacity`. Withdrawing the visit is the only way to correct a tube, and that's no help if the coins were stolen or jammed.
3. **Refunds aren't planned for.** From Monday to Wednesday there's one sale a day, and one payment with a price of 0 that takes nothing and returns ten 20s. Seven coins are left, and the list is `{}` with `lasts` true.
4. **One refused note makes a list say that the station runs out today.** A station began with 100 coins, and has five sales a day from Monday to Wednesday. On Wednesday it also takes a 5000 for a price of 180, and returns it. With 85 coins left, the list is `{}`, `lasts` is false and `runs_out_on` is today. Without that payment it lasts. The day stays in the history for 20 weekdays, and would hide a real warning.
5. **A list can fail where another refill lasts** (a limit that README.md names). The tubes, for five 20s and two 50s, are empty. Customers are owed 100 and then 50, and the next visit is today. The list is `{"50": 1}` and doesn't last, though `{"20": 5, "50": 1}` does.
6. **A visit that's withdrawn to correct its seal may be refused when it's recorded again.** A refill of 60 and a box were accepted on Tuesday at 06:00. A late upload then showed that customers had put in five 20s on Monday. After the withdrawal, the same refill gets 409 `over_capacity`, and the tube shows 45 coins.
7. **The first version's books reach boxes that are taken after an upgrade.** Under 9469d7a, a 1000 was taken and handed straight back, and then a visit refilled the station without taking its box. When that box is taken under today's version, it expects `{"200": 2, "1000": 1}`. The same records at a new station give `{"200": 2}`.
8. **Changing a leaked ADMIN_TOKEN doesn't lock out whoever had it.** The old one gets 401, but a token that was issued for account 1 still works.
9. **A box with 33 kinds can never balance** (a limit that README.md names). Its full count gets 400.

### What was tried
- Databases from four older versions (9469d7a, c3f9426, c6ac6a3 and ce49d8b), with repeats, counts and settings, and going back a version and forward again. Only point 7 came of it.
- Three years of one station, with 1.1 million payments and 367 boxes. Withdrawing the oldest visit, backdating one and making a list each took 2 s or less, and paging gave every box. A station with 100,000 kinds still in its box answered in 0.2 s.
- Month-ahead lists for 200 drawn stations in five currencies, at 1000 payments a day. One took 13 s, which led to the bug, and the rest took under 3 s.
- About 26,000 reads of the tubes that raced 300 late uploads, 40 stalled uploads from five stations, and sending an `awaiting_uploads` visit again under the same idempotency key.
- Leap seconds, nanoseconds and the years 0, 1582 and 9999, with their repeats. Seals with spaces, Unicode, NUL and URL characters. Misspelt, repeated and null fields, paging parameters, and unlisted paths and HEAD as a collector.
- Not tried: restarting the database under a running server. As the issue asked, README.md's account of what's proved wasn't checked again.
