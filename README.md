# Change for the Pay Stations

An HTTP service that derives the coins inside parking pay stations, and plans their refills. Stations upload their payments, and collectors record refills and the cash boxes that they take away. From those it works out each tube and each box, gives collectors a packing list, and lets an auditor compare a counted box with what it should hold. [NOTES.md](NOTES.md) has any open questions and the finer rules.

## Running it
Build it with `stet build`. It needs Postgres 14 or later, and creates its own tables.

    export ADMIN_TOKEN=$(openssl rand -hex 16)
    kit/bin/with-database tmp/main &

That serves http://127.0.0.1:8080 on a development database. To use your own, set DATABASE_URL and run tmp/main by itself. HOST and PORT say where it listens, and HOSTS lists the names that it answers to.

Amounts are in the currency's smallest unit, such as cents. Cash is a count for each denomination, as in `{"20": 3, "500": 1}`.

    api() { curl -s "127.0.0.1:8080$2" -H "Authorization: Bearer $1" ${3:+--json "$3"}; echo; }
    token() { api $ADMIN_TOKEN /accounts/$1/token '{}' | cut -d'"' -f4; }

    api $ADMIN_TOKEN /stations '{"name": "North", "time_zone": "Europe/Berlin",
      "tubes": [{"denomination": 20, "capacity": 100}, {"denomination": 50, "capacity": 80}]}'
    api $ADMIN_TOKEN /accounts '{"name": "North", "role": "station", "station_id": 1}'
    api $ADMIN_TOKEN /accounts '{"name": "Ann", "role": "collector"}'
    api $ADMIN_TOKEN /accounts '{"name": "Bo", "role": "auditor"}'
    station=$(token 2) collector=$(token 3) auditor=$(token 4)

    api $collector /stations/1/visits '{"at": "2027-01-04T06:00:00Z", "refill": {"20": 5, "50": 80}}'
    api $station /payments '{"through": "'$(date -u +%FT%TZ)'", "payments": [{"number": 1,
      "at": "2027-01-04T07:30:00Z", "price": 190, "taken": {"50": 1, "200": 1}, "returned": {"20": 3}}]}'
    api $collector /stations/1/visits '{"at": "2027-01-05T06:00:00Z", "box_seal": "A-1001"}'

    # Three 20s for each weekday, less the two that are left.
    api $collector "/stations/1/packing-list?next_visit=$(date -d '+7 days' +%F)"

    # The right value in the wrong coins, so it's "mismatched".
    api $auditor /boxes/2/counts '{"counted": {"50": 5}}'

## Routes
An account is a `station`, a `collector`, an `auditor` or a `manager`, and ADMIN_TOKEN signs in the first manager. A list comes in pages of up to 100, so pass its `next` as `?after=`. A page of boxes may be shorter, so go on until there's no `next`.

| Route | Who | What it does |
|-|-|-|
| `POST /stations` | Manager | Adds a station, which starts empty |
| `GET`, `POST /accounts` | Manager | Lists or adds accounts |
| `POST /accounts/:id/token` | Manager | Gives an account a new token, and ends its last, unless that's ADMIN_TOKEN |
| `POST /payments` | Station | Uploads up to 1000 payments, numbered from 1 with no gaps. `through` says that none up to that time is left to send. Repeats are harmless, and the reply has the `next_number` |
| `GET /stations` | Any person | Lists the stations |
| `GET /stations/:id/tubes` | Any person | Shows what's in each tube |
| `GET /stations/:id/packing-list?next_visit=DATE` | Any person | Gives the `refill` to take today, in coins and rounded up to any `roll_sizes`, whether it `lasts` and `keeps_reserve`, and any date that it `runs_out_on`. It replays the `weekdays_missing`, the `weekdays_ahead` and any weekend days that are switched on. `weekdays_replayed` and `weekend_days_replayed` count the past days that it had for that |
| `GET /stations/:id/planning` | Any person | Shows what the station's lists allow for |
| `PUT /stations/:id/planning` | Manager | Replaces that, as in `{"saturdays": true, "sundays": false, "reserve": {"20": 10}, "roll_sizes": {"20": 25}}`. A field that's left out is false or empty |
| `GET /stations/:id/visits` | Any person | Lists the visits |
| `POST /stations/:id/visits` | Collector | Records a `refill`, the `box_seal` of a box that was taken away, or both |
| `DELETE /stations/:id/visits/:visit_id` | Manager | Withdraws a mistaken visit |
| `GET /boxes?station_id=&seal=`, `GET /boxes/:id` | Auditor | Shows what boxes should hold, and their counts. A box has its visit's id |
| `POST /boxes/:id/counts` | Auditor | Records a count, and lists each denomination that differs |
| `GET /healthz` | Anyone | Says whether the server is ready |

## Limits
- A list allows for up to 10 weekdays that a station hasn't uploaded, by replaying those too, with any weekend days that are switched on. That allowance is an estimate, since nobody knows yet what the station paid out on those days. With more missing, the list fills every tube and promises nothing.
- A day with no payments isn't history. So if Sundays are switched on at a station that has never had a payment on one, every list that reaches a Sunday fills every tube and promises nothing. The same goes for Saturdays.
- `lasts`, `keeps_reserve` and `runs_out_on` are only about the listed refill. With no roll sizes, `lasts: false` means that none of the refills that were tried would last. Now and then another mix would.
- `lasts` doesn't cover customers who got back exactly what they put in, if even full tubes couldn't make their change. They're left out of the replay, so a station that keeps refusing large notes can still be said to last.
- If a tube has no room for the whole rolls, the list fills it, so part of a roll is left over.
- Rounding can now and then make a list worse, since an extra coin changes which ones a customer gets. The list is still rounded, and its verdicts are those of the rounded coins.
- A busy station can still get 504 for a list if its tubes are unlike any real coins, such as eight from 97 to 131, or 499, 500 and 501 beside a few small ones. At 1000 payments a day, eight tubes from 1001 to 1008 get it even if the next visit is today. No choice of real coins that was tried came near that.
- A payment that's dated within an earlier `through`, but not before the last payment with a possible date, is taken to be late and keeps its time. So a clock that's set back a little can put coins in the wrong box. Any payments with impossible dates that came just before it go there too.
- A possible date that's set back, even by a second, can take the late payments after it to a later box, since the clock may still be behind. So can a date that's too late, but has passed by the time of the upload.
- If the first payment of a station's first upload has an impossible date, it's booked at the start of 1970. That's before the first refill, so its change is unexplained and the tube shows those coins still there. Its day is also replayed, as a quiet weekday, until there are 20 later ones.
- A payment whose price is negative or over 1000000, or that took more than 1000000, gets 400. Numbers can't be skipped, so that stops the station's uploads until it sends that payment with amounts in range.
- A payment whose date can't be read, such as `0000-00-00T00:00:00Z` or one that's more than about 18,000 years from 1970, gets 400, which names the field. That too stops the station's uploads, until it sends that payment with a date that can be read.
- A station may report any denomination, but a count has at most 32. So a box with over 32 kinds can't be counted in full.
- Each count keeps a copy of what was expected. If a box of 100,000 kinds is counted more than about 40 times, `GET /boxes/:id` can't send them all, though the box is still listed.

## What's proved, and what's tested
A proof covers every input on which the code returns. It can't see which rows a SQL statement finds or changes, so each one stops at the database. The proofs are about a station's *books*, which are its tubes and box as worked out from the records so far. The real station may differ.

Proved of the books and audits:
- **Every denomination balances coin for coin, over any series of payments and visits**. Each coin that was there or went in is still in the station, was handed back, or is in the books of a box that has left. The box gets only what a tube has no room for, and change that the tube lacked is kept as unexplained. Starting again from a visit's books is the same as carrying on.
- **Money that's handed straight back is never put in the box**. A payment that returns just what it took changes nothing in the books. In any other, money with no tube goes in the box only if it wasn't returned, and is unexplained only if more was returned than taken.
- **An auditor is told that a box is balanced exactly when** it's been counted, its payments are uploaded, its visit isn't withdrawn, and every denomination agrees with its books.
- **No tube in the books holds more than its capacity**. A visit is accepted only if, by the books at the time, its refill fits, and so does every later one that fitted before. An upload can still show afterward that it didn't fit. That a refill which fits is accepted is only tested.
- **An accepted upload saves just the payments that are new, with no gap in their numbers**. They're booked in that order, and the visits from the first of them on are worked out again. One that took less than its price is saved for the replay at what it kept.
- **A payment with a possible date is booked by the last such payment, whatever impossible dates came between**. It keeps its own date, unless that's before that one's booked time. Then it's booked at that time, or just after the last upload's `through` if that's later. That isn't always the right box, so rule 6 is only partly proved: a date that's set back can move correctly dated ones after it.
- **A payment with an impossible date is booked like one that's set back, but no later than the next in its upload.** Carrying the last possible date from one upload to the next, and moving a saved payment back for a later upload, are only tested.
- **The same coins are always saved in the same way, and different coins never are**. The database relies on that to find cancellations.

A packing list is tested by a replay, which has several *runs*. Each run puts the refill in the tubes, and then plays the customers of a past day on each date up to the next visit.

Proved of packing lists:
- **A list fits the tubes that it shows**.
- **A list is replayed exactly when** there are past weekdays to replay, there's a past Saturday or Sunday if it would play one, and at most 10 weekdays are missing. Any other list fills every tube, and says nothing of lasting, the reserve or running out. The rest of these points are about lists that are replayed.
- **Each run starts on the first date that isn't fully uploaded,** or today if that's earlier. It skips only weekend days that are switched off, and plays each date with the next past day of its own kind: weekday, Saturday or Sunday. The refill is in the tubes on the missing days too, though it really arrives today. So with days missing, a list that lasts in the replay may not at the station, even if its customers pay just as before.
- **A run gives up its tubes' gains once, just before its first customer who's later than the last upload**. Each tube then holds no more than at the run's start, with the refill in, and a tube that has less is left alone. Working out those times in the station's time zone is only tested.
- **Of the customers on the past days, just those are left out who got back exactly what they put in, and whose change full tubes couldn't make.** No refill would have served any of them, and no day is dropped with them. The points below are about the other customers.
- **A replayed customer gets exact change whenever the tubes allow it,** even from the reserve, and just those coins leave the tubes. They're owed what they overpaid, less any money with no tube that came straight back, unless the sale was refused.
- **A list says that it lasts exactly when** every customer of every run gets that change, with the coins that it lists. Otherwise `runs_out_on` is the first date on which any run turns a customer away.
- **A list says that it keeps the reserve exactly when,** with those coins, each tube has its reserve at the start of every run and after each customer.
- **Before rounding, the coins are no worse than filling every tube, or than taking nothing.** They turn away fewer customers, or as many and fall no further below the reserve. After rounding they can be worse. Roll sizes play no part in choosing them, and a station that has none gets just those coins.
- **Each count is rounded up to whole rolls, or to a full tube if that comes first.** That never takes a coin off, and never adds as much as a whole roll. A denomination with no roll size isn't rounded.

Checked by the database at each commit:
- A new visit is saved with nothing spilled.
- No two of a station's payments have one number, and no two standing visits have one seal, or one station and time.

Checked by the compiler:
- Only the auditors' module can ask the books for a box, and only it and the ledger can read the books that are saved.
- Payments and visits can only be written under their station's lock, and only the module with the proof of balance can change the books.

Only tested:
- That the SQL finds the right payments, visits and counts, that the ledger passes each payment on as it was, and so that a payment lands in the right box, that saved books read back, and that a withdrawal or a changed repeat is handled. The server is compared with a coin-by-coin model, and tried with crashes and lost replies. The database doesn't add up the payments itself, since that would double a visit's time.
- That dates are judged by the server's present time, that an odd date or price doesn't stop a station's uploads, and that such a payment is in one box, however often it's sent. Logs are drawn with dates from centuries ago to centuries ahead, and with any price. Dates from the whole range that can be read are saved and sent again.
- That an impossible date moves no other payment to a different box, across uploads and after an upgrade. Drawn logs are sent to two stations, with and without such payments, and their boxes are compared.
- Writes that overlap. Uploads, visits and withdrawals are raced in pairs, with one starting at 16 points in the other, and an upload with two visits in 37 ways. Three or more writes aren't tried in every order.
- That collectors never see what a box should hold. Each route is tried with each role. A collector's replies are compared between worlds, and between drawn pairs of stations, that differ in their boxes, prices, customers and counts, on replayed days too. Collectors do see the tubes, the change that's needed, when it would run out and how many days were replayed.
- Finding today's date and the last upload's in the station's time zone. Lists are compared with what a steady station has left to pay, in three zones. Drawn stations that also take coins in are followed from each upload, and mustn't run out after a list that lasts.
- Saving a station's settings, reading those that an older version saved, refusing a reserve or a roll size that doesn't fit, and that settings change nothing but that station's lists.
- Choosing the past days of each kind, and leaving out cancellations and the kinds that are switched off. The days and each list's verdict are compared with a plain model, under drawn settings, and packing lists between two stations that differ only in money that was handed back.
- Whether a refused visit is told to wait for uploads, and that one account's calls can't hold up another station.
- That auditors get every box once, however many kinds a station has reported. A script tries the largest boxes that there can be.
- That a gap between a station's coins doesn't slow its lists. The search for change is counted for drawn choices of real coins, and a script times tubes of 1, 5, 10 and 500 against eight tubes.
- That the plan is small, which coins make up the change, and the JSON that carries each answer.

A packing list is a forecast, so nothing proves that it lasts in real life. With 1000 payments a day and eight tubes of 1000 coins, one for a month ahead takes up to 7 seconds of one core, or 9 with 10 weekdays missing. With tubes of 1, 5, 10 and 500 it takes about a third as long. Playing both weekend days adds about half as much again, and roll sizes add one more replay, which is a few percent. Any request ends after 30 seconds, so four cores may make no more than about ten of the slowest at once, or six with weekends.
