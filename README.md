# Change for the Pay Stations

A parking pay station gives change from a few coin tubes. Notes, and coins that don't fit in a tube, drop into a cash box. The tubes tend to run out of one coin while they overflow with another, and nobody can see inside between visits.

This HTTP service works out what's inside. Stations upload their payments, and collectors record their refills and the boxes that they take away. From those records the service keeps each station's *books*, which say what should be in every tube and box. It uses them for two jobs:

- It gives a collector a *packing list* of the coins to take, so that the station has change until the next visit.
- It lets an auditor compare a counted box with what it should hold. Collectors are never shown that.

## Running it
The service needs Postgres 14 or later, and creates its own tables. These commands build it, and start it at http://127.0.0.1:8080 on a new, empty database.

    stet build
    export ADMIN_TOKEN=$(openssl rand -hex 16)
    DATA=$(mktemp -d) kit/bin/with-database tmp/main &
    until curl -sf 127.0.0.1:8080/healthz; do sleep 1; done

`kill $!` stops it. If you leave out `DATA=…`, it uses the project's development database, which keeps its data from one run to the next. To use your own, set DATABASE_URL and run tmp/main by itself. HOST and PORT say where it listens, and HOSTS lists the names that it answers to.

## An example
Run this in the same shell. It needs GNU `date`, and its ids only work on an empty database, so start a new one each time.

ADMIN_TOKEN signs in the first manager, who adds a station with two tubes, and accounts for the station, a collector and an auditor.

    api() { curl -s "127.0.0.1:8080$2" -H "Authorization: Bearer $1" ${3:+--json "$3"}; echo; }
    token() { api $ADMIN_TOKEN /accounts/$1/token '{}' | cut -d'"' -f4; }

    api $ADMIN_TOKEN /stations '{"name": "North", "time_zone": "Europe/Berlin",
      "tubes": [{"denomination": 20, "capacity": 100}, {"denomination": 50, "capacity": 80}]}'
    api $ADMIN_TOKEN /accounts '{"name": "North", "role": "station", "station_id": 1}'
    api $ADMIN_TOKEN /accounts '{"name": "Ann", "role": "collector"}'
    api $ADMIN_TOKEN /accounts '{"name": "Bo", "role": "auditor"}'
    station=$(token 2) collector=$(token 3) auditor=$(token 4)

Amounts are in the currency's smallest unit, such as cents, and cash is a count for each denomination. So the collector puts in five 20s and eighty 50s. A customer pays 250 for a ticket of 190, and gets three 20s back. The next day, the collector takes the box.

    api $collector /stations/1/visits '{"at": "2027-01-04T06:00:00Z", "refill": {"20": 5, "50": 80}}'
    api $station /payments '{"through": "'$(date -u +%FT%TZ)'", "payments": [{"number": 1,
      "at": "2027-01-04T07:30:00Z", "price": 190, "taken": {"50": 1, "200": 1}, "returned": {"20": 3}}]}'
    api $collector /stations/1/visits '{"at": "2027-01-05T06:00:00Z", "box_seal": "A-1001"}'

### The packing list
The collector is going to the station today, and then not for a week.

    api $collector "/stations/1/packing-list?next_visit=$(TZ=Europe/Berlin date -d '+7 days' +%F)"

On a weekday this comes back, with your own upload's time.

```json
{
  "refill": {"20": 16},
  "lasts": true,
  "keeps_reserve": true,
  "runs_out_on": null,
  "weekdays_missing": 0,
  "weekdays_ahead": 6,
  "weekdays_replayed": 1,
  "weekend_days_replayed": 0,
  "uploaded_through": "2027-01-08T09:00:00.000Z",
  "tubes": [
    {"denomination": 20, "capacity": 100, "coins": 2},
    {"denomination": 50, "capacity": 80, "coins": 80}
  ]
}
```

It says to take sixteen 20s. The service finds that by a *replay*: it tries a refill in the tubes, and has the customers of a past day come again on each date up to the next visit. It makes several such *runs*, each starting with a different past day. Here the only past day needed three 20s, so six weekdays need eighteen, and the tube still has two. If you run this at a weekend, there are five weekdays, and the list has thirteen.

| Field | How to read it |
|-|-|
| `refill` | These are the coins to take today. |
| `lasts` | It's true if, with those coins, every customer of every run got exact change. |
| `keeps_reserve` | It's true if no tube was ever below its *reserve*, which is a minimum that a manager can set. |
| `runs_out_on` | This is the first date on which any run had no change for a customer, or null if none did. It may be before today. |
| `weekdays_missing` | This many weekdays before today aren't fully uploaded. They're replayed too. |
| `weekdays_ahead` | This counts the weekdays from today to the next visit, including both. |
| `weekdays_replayed`, `weekend_days_replayed` | The replay had this many past days to go by. Weekends are skipped unless a manager switches them on. |
| `uploaded_through`, `tubes` | The station has sent its payments up to this time, and by the books its tubes hold these coins. |

If there's too little to go by, nothing is replayed. The list then fills every tube and promises nothing, so `lasts`, `keeps_reserve` and `runs_out_on` are all null.

### The audit
The box should hold the 200, and the 50 that its full tube had no room for. The auditor finds five 50s. That's the right value in the wrong coins, so the reply is `mismatched`, and lists the differences.

    api $auditor /boxes/2/counts '{"counted": {"50": 5}}'

## Routes
An account is a `station`, a `collector`, an `auditor` or a `manager`. Accounts, stations, visits and boxes are listed in pages of up to 100. Pass a page's `next` as `?after=`, and go on until there's no `next`.

| Route | Who | What it does |
|-|-|-|
| `POST /stations` | Manager | Adds a station, which starts empty |
| `GET`, `POST /accounts` | Manager | Lists or adds accounts |
| `POST /accounts/:id/token` | Manager | Gives an account a new token, and ends its last, unless that's ADMIN_TOKEN |
| `POST /payments` | Station | Uploads up to 1000 payments, numbered from 1 with no gaps. `through` says that none up to that time is left to send. Repeats are harmless, and the reply has the `next_number` |
| `GET /stations` | Any person | Lists the stations |
| `GET /stations/:id/tubes` | Any person | Shows what's in each tube |
| `GET /stations/:id/packing-list?next_visit=DATE` | Any person | Gives the packing list for a visit today |
| `GET /stations/:id/planning` | Any person | Shows which weekend days the station's lists allow for, its reserve, and how many coins come in a roll. Lists are rounded up to whole rolls |
| `PUT /stations/:id/planning` | Manager | Replaces that, as in `{"saturdays": true, "sundays": false, "reserve": {"20": 10}, "roll_sizes": {"20": 25}}`. A field that's left out is false or empty |
| `GET /stations/:id/visits` | Any person | Lists the visits |
| `POST /stations/:id/visits` | Collector | Records a `refill`, the `box_seal` of a box that was taken away, or both |
| `DELETE /stations/:id/visits/:visit_id` | Manager | Withdraws a mistaken visit |
| `GET /boxes?station_id=&seal=`, `GET /boxes/:id` | Auditor | Shows what boxes should hold, and their counts. A box has its visit's id |
| `POST /boxes/:id/counts` | Auditor | Records a count, and lists each denomination that differs |
| `GET /healthz` | Anyone | Says whether the server is ready |

## Limits
### For collectors
- A packing list is a forecast. It's less sure when days are missing, since nobody knows yet what was paid out on them, and the replay has today's refill in the tubes on those days too. With more than 10 weekdays missing, the list just fills every tube.
- An offline station that was full at its last upload gets an empty list, even if it's empty by now. A visit that refills it is refused (409 `awaiting_uploads`), along with any box that it took. Send it again once the station has uploaded.
- Coins that are in the books but not in the tube go unnoticed, as when they've jammed or were never put in. They can block a refill, since the books have no room for it.
- Lists don't plan for refunds that take nothing in.
- `lasts` doesn't cover customers who got all their money back, if even full tubes couldn't make their change. So a station that keeps refusing large notes can still be said to last.
- `lasts: false` is only about the listed coins. Now and then a mix that wasn't tried would last.
- If a tube has no room for whole rolls, the list fills it, so part of a roll is left over.
- Rounding up to rolls can now and then make a list worse, since an extra coin changes which ones a customer gets. The list is still rounded, and says how the rounded coins did.

### For managers
- If you switch on Sundays at a station that has never had a payment on one, every list that reaches a Sunday just fills every tube. The same goes for Saturdays.
- After a late upload, a withdrawn visit may be refused when it's recorded again, because the books now say that its refill didn't fit.

### For auditors
- A backdated, made-up box can move a shortage out of an audited one, which then shows as `balanced`. Two things give it away: the count's `expected_then` still has what was expected at the time, and the made-up box stays `uncounted`.
- A station's wrong clock can put coins in the wrong box, even one that's been audited. If the clock is a little behind, a new payment can pass for an old one that was uploaded late. If a payment is dated before the one that preceded it, even by a second, it can take the payments after it to a later box. So can a date that's too late, but has passed by the time of the upload.
- A payment with an *impossible* date, which is before 1970 or over 5 minutes in the future, is never counted later than the next payment. So a series of them can move back into a box that's been audited.
- A count has at most 32 denominations, so a box with more can't be counted in full.
- If a box of 100,000 denominations is counted more than about 40 times, `GET /boxes/:id` can't send all the counts, though the box is still listed.

### For those who look after the stations
- An upload gets 400 if a payment's price is negative or over 1000000, if it took more than 1000000, or if its date can't be read, such as `0000-00-00T00:00:00Z` or one over about 18,000 years from 1970. Numbers can't be skipped, so that stops the station's uploads until it corrects that payment.
- If the first payment of a station's first upload has an impossible date, it counts as made at the start of 1970. That's before the first refill, so the tube shows its change as still there. Its day is also replayed as a quiet weekday, which makes lists too small, until there are 20 later ones.

### For those who run the server
- With 1000 payments a day and eight tubes of 1000 coins, a list for a month ahead takes up to 7 seconds of one core, or 9 with 10 weekdays missing. Weekends add about half as much again. A request gets 504 after 30 seconds, so four cores can make about ten of the slowest lists at once, or six with weekends.
- A busy station can get 504 for a list if its tubes are unlike any real coins, such as eight from 97 to 131, or 499, 500 and 501 beside a few small ones. No choice of real coins that was tried came near that.

## What's proved, and what's only tested
A proof covers every input for which the code gives an answer. These are about the books and the replay, and the real station may differ. They also stop at the database, since a proof can't see what a SQL statement does.

These things are proved:
- **The books balance coin for coin.** Each coin that went in is still in the station, was handed back, or left in a box. Change that the books didn't have is kept as unexplained. A payment that returns just what it took changes no tube or box.
- **A box is called `balanced` exactly when every denomination agrees** with its count, the station has uploaded that far, and its visit hasn't been withdrawn.
- **Refills fit.** A list fits the tubes that it shows, and a visit is accepted only if the books have room for its refill at the time.
- **An upload saves just the payments that are new,** with no gap in their numbers. Within one upload, an impossible date doesn't change when a payment with a possible date is counted.
- **A replayed customer gets exact change whenever the tubes allow it,** even from the reserve.
- **A list tells the truth about its replay.** `lasts`, `keeps_reserve` and `runs_out_on` say just what happened with the listed coins, on every date from the last upload's to the next visit, apart from weekend days that are switched off.
- **Before rounding, a refill leaves no more replayed customers without change** than filling every tube would, or than taking nothing. Rounding never takes a coin off, and adds less than a roll of each.

These things are only tested:
- **The right records are saved and found again,** so that each payment is in the right box once, and the right past days are replayed. Tests compare the server with simple models, using wrong dates, odd prices, cancellations, crashes and writes that overlap.
- **Collectors can't learn what a box should hold.** Tests try each route with each role, and compare what a collector is told about stations whose takings differ. The compiler also limits which modules can look in a box.
- **Lists follow the station's time zone,** and one that's made at midday doesn't count on the morning's coins twice.
- **A refill that fits is accepted, and a list asks for few coins.** Accounts, settings, paging, speed and the JSON of each reply are also only tested.

## Changing it
[NOTES.md](NOTES.md) has the finer rules, and [AGENTS.md](AGENTS.md) says where things are in the code. `stet prove` checks the proofs, and `stet test --scripts` runs the tests.
