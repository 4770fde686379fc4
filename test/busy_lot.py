#!/usr/bin/env python3
"""Runs two copies of the built server beside a simulated station, at the largest sizes.

The station here keeps its own tubes and box, so it checks the books from outside.
"""
import random
from collections import Counter
from concurrent.futures import ThreadPoolExecutor
from datetime import datetime, timedelta, timezone

from service import ADMIN, PORTS, add_account, call, serving, timed

COINS = [1, 2, 5, 10, 20, 50, 100, 200]
CAPACITY = 1000
ROLL_SIZE = 40
PAYMENTS_PER_DAY = 1000
DAYS = 30
STOPPED_DAYS = 150


def as_cash(counts):
    return {str(denomination): count for denomination, count in counts.items() if count}


class Station:
    def __init__(self, prices, pieces):
        self.prices, self.pieces = prices, pieces
        self.tubes = Counter({coin: CAPACITY // 2 for coin in COINS})
        self.box = Counter()
        self.sold = 0

    def sell(self, at, rng):
        price = rng.choice(self.prices)
        taken, paid = Counter(), 0
        while paid < price:
            piece = rng.choice(self.pieces)
            taken[piece] += 1
            paid += piece
            has_room = piece in COINS and self.tubes[piece] < CAPACITY
            (self.tubes if has_room else self.box)[piece] += 1

        # This station pays what it can, and short-changes the customer of the rest.
        returned, due = Counter(), paid - price
        for coin in reversed(COINS):
            returned[coin] = min(self.tubes[coin], due // coin)
            self.tubes[coin] -= returned[coin]
            due -= coin * returned[coin]

        return self.record(at, price, taken, returned)

    def record(self, at, price, taken, returned):
        self.sold += 1
        return {
            "number": self.sold,
            "at": at.isoformat(),
            "price": price,
            "taken": as_cash(taken),
            "returned": as_cash(returned),
        }


class FickleStation(Station):
    """Some customers cancel or are refused, and some put in a note too many."""

    def sell(self, at, rng):
        if rng.random() < 0.2:
            held = Counter(rng.choices(self.pieces, k=3))
            price = rng.choice([0, sum(held.elements())])
            return self.record(at, price, held, held)

        payment = super().sell(at, rng)
        if rng.random() < 0.2:
            for side in ["taken", "returned"]:
                payment[side]["500"] = payment[side].get("500", 0) + 1
        return payment


def add_station(name):
    """Returns the station's path and its token."""
    tubes = [{"denomination": coin, "capacity": CAPACITY} for coin in COINS]
    station_id = call(ADMIN, "/stations", {"name": name, "time_zone": "UTC", "tubes": tubes})["id"]
    return f"/stations/{station_id}", add_account("station", station_id=station_id)


def run(name, station):
    path, uploader = add_station(name)
    collector, auditor = add_account("collector"), add_account("auditor")

    now = datetime.now(timezone.utc)
    opened = now.replace(hour=0, minute=0, second=0, microsecond=0) - timedelta(days=DAYS)
    rng = random.Random(1)
    first_visit = {"at": opened.isoformat(), "refill": as_cash(station.tubes)}

    # Each day's upload goes to both copies at once.
    with ThreadPoolExecutor(2) as pool:
        for day in range(DAYS):
            times = [opened + timedelta(days=day, minutes=1 + i) for i in range(PAYMENTS_PER_DAY)]
            upload = {
                "through": (opened + timedelta(days=day + 1)).isoformat(),
                "payments": [station.sell(at, rng) for at in times],
            }
            for receipt in pool.map(lambda port: call(uploader, "/payments", upload, port), PORTS):
                assert receipt == {"next_number": station.sold + 1}, receipt

    # The first refill is recorded last, so the whole month has to be derived again.
    emptying = {"at": now.isoformat(), "box_seal": name}
    box = timed("taking the box", collector, f"{path}/visits", emptying)["id"]
    timed("a backdated refill", collector, f"{path}/visits", first_visit)
    call(uploader, "/payments", {"through": now.isoformat(), "payments": []})

    levels = call(collector, f"{path}/tubes")["tubes"]
    assert {tube["denomination"]: tube["coins"] for tube in levels} == dict(station.tubes), levels
    verdict = call(auditor, f"/boxes/{box}/counts", {"counted": as_cash(station.box)})
    assert verdict == {"status": "balanced", "differences": []}, verdict
    assert call(auditor, f"/boxes/{box}")["unexplained_change"] == {}

    for days_ahead in [1, 31]:
        wanted = f"{path}/packing-list?next_visit={now.date() + timedelta(days=days_ahead)}"
        packing = timed(f"a packing list for {days_ahead} days", collector, wanted)
        assert packing["weekdays_replayed"] == 20, packing

    assert packing["lasts"] is False and packing["refill"], packing
    refilled_at = (now + timedelta(seconds=1)).isoformat()
    call(collector, f"{path}/visits", {"at": refilled_at, "refill": packing["refill"]})


def run_unvisited(name, station):
    """A station uploads its old payments before any visit, so each reply has to add them all up."""
    path, uploader = add_station(name)
    collectors = [add_account("collector") for _ in range(12)]
    now = datetime.now(timezone.utc)
    wanted = f"{path}/packing-list?next_visit={now.date() + timedelta(days=7)}"

    def upload(through, payments):
        call(uploader, "/payments", {"through": through.isoformat(), "payments": payments})

    # Its clock had stopped, so most of them are on one Monday. Each has every coin on both sides,
    # and so is as much work as several sales.
    stopped = now - timedelta(weeks=6, days=now.weekday())
    taken, returned = Counter(COINS * 2), Counter(COINS)
    for _ in range(STOPPED_DAYS):
        upload(stopped, [station.record(stopped, sum(COINS), taken, returned) for _ in range(PAYMENTS_PER_DAY)])

    upload(now, [])
    packing = timed("a packing list from one huge day", collectors[0], wanted)
    assert (packing["weekdays_replayed"], packing["lasts"], packing["refill"]) == (1, True, {}), packing

    # That left each tube one short of full.
    station.tubes = Counter({coin: CAPACITY - 1 for coin in COINS})
    rng = random.Random(1)
    for days_ago in range(DAYS, 0, -1):
        at = now - timedelta(days=days_ago)
        upload(at, [station.sell(at, rng) for _ in range(PAYMENTS_PER_DAY)])

    packing = timed("a first packing list", collectors[0], wanted)
    assert packing["weekdays_replayed"] == 20 and packing["refill"], packing

    # Each other route that adds them up has to answer too, even with all of the collectors asking.
    with ThreadPoolExecutor(len(collectors)) as pool:
        for reply in pool.map(lambda collector: call(collector, f"{path}/tubes"), collectors):
            assert {tube["denomination"]: tube["coins"] for tube in reply["tubes"]} == dict(station.tubes), reply

    timed("a first visit", collectors[0], f"{path}/visits", {"at": now.isoformat(), "box_seal": name})
    upload(now, [station.sell(now, rng)])


def run_longest_list(name, station):
    """Every day is played, from two weeks ago to a month ahead, and every tube has a reserve and rolls."""
    path, uploader = add_station(name)
    today = datetime.now(timezone.utc).replace(hour=0, minute=0, second=0, microsecond=0)
    for days_ago in range(14 + DAYS, 14, -1):
        at = today - timedelta(days=days_ago)
        rng = random.Random(days_ago)
        payments = [station.sell(at, rng) for _ in range(PAYMENTS_PER_DAY)]
        call(uploader, "/payments", {"through": at.isoformat(), "payments": payments})

    settings = {
        "saturdays": True,
        "sundays": True,
        "reserve": {str(coin): 100 for coin in COINS},
        "roll_sizes": {str(coin): ROLL_SIZE for coin in COINS},
    }
    assert call(ADMIN, f"{path}/planning", settings, PORTS[1], "PUT") == settings

    # The clock is read again in case midnight has passed, which could leave 11 weekdays missing.
    now = datetime.now(timezone.utc)
    call(uploader, "/payments", {"through": (now - timedelta(days=14)).isoformat(), "payments": []})
    wanted = f"{path}/packing-list?next_visit={now.date() + timedelta(days=31)}"
    packing = timed("the longest packing list", ADMIN, wanted)
    days = [packing[field] for field in ["weekdays_missing", "weekdays_replayed", "weekend_days_replayed"]]
    assert days == [10, 20, 8], packing
    assert packing["lasts"] is False and packing["keeps_reserve"] is False and packing["runs_out_on"], packing

    # Each tube gets whole rolls, or else is filled, and the list can be recorded as it is.
    for tube in packing["tubes"]:
        count = packing["refill"].get(str(tube["denomination"]), 0)
        assert count % ROLL_SIZE == 0 or tube["coins"] + count == CAPACITY, packing
    call(add_account("collector"), f"{path}/visits", {"at": now.isoformat(), "refill": packing["refill"]})


with serving(PORTS):
    run("North", Station([149, 250, 380, 420, 675], [20, 50, 100, 100, 200, 200, 200, 500, 1000]))

    # Large notes and a shortage of the smallest coins are the hardest case for making change.
    run("South", Station([147, 149, 350, 390], [20, 50, 100, 2000, 5000] + [200] * 50))

    run("East", FickleStation([149, 250, 380], [20, 50, 100, 200, 200, 500, 2000]))
    run_unvisited("West", Station([149, 250, 380], [20, 50, 100, 200, 200, 500]))
    run_longest_list("Far", Station([147, 149, 350, 390], [20, 50, 100, 2000, 5000] + [200] * 50))
