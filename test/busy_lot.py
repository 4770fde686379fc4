#!/usr/bin/env python3
"""Runs two copies of the built server beside simulated stations, at the largest sizes."""
import random
from collections import Counter
from concurrent.futures import ThreadPoolExecutor
from datetime import datetime, timedelta, timezone

from service import PORTS, Station, add_account, as_cash, call, pay_largest_first, serving, timed

COINS = [1, 2, 5, 10, 20, 50, 100, 200]
CAPACITY = 1000
ROLL_SIZE = 40
PAYMENTS_PER_DAY = 1000
DAYS = 30
STOPPED_DAYS = 150


class SimulatedStation(Station):
    """Keeps its own tubes and box, so it checks the books from outside. Customers pay with any of `pieces`."""

    def __init__(self, name, prices, pieces):
        super().__init__(name, COINS, CAPACITY)
        self.prices, self.pieces = prices, pieces
        self.tubes = {coin: CAPACITY // 2 for coin in COINS}
        self.box = Counter()

    def sell(self, at, rng):
        price = rng.choice(self.prices)
        taken, paid = Counter(), 0
        while paid < price:
            piece = rng.choice(self.pieces)
            taken[piece] += 1
            paid += piece
            has_room = piece in COINS and self.tubes[piece] < CAPACITY
            (self.tubes if has_room else self.box)[piece] += 1

        return self.payment(at, price, taken, pay_largest_first(self.tubes, paid - price))


class FickleStation(SimulatedStation):
    """Some customers cancel or are refused, and some put in a note too many."""

    def sell(self, at, rng):
        if rng.random() < 0.2:
            held = Counter(rng.choices(self.pieces, k=3))
            price = rng.choice([0, sum(held.elements())])
            return self.payment(at, price, held, held)

        payment = super().sell(at, rng)
        if rng.random() < 0.2:
            for side in ["taken", "returned"]:
                payment[side]["500"] = payment[side].get("500", 0) + 1
        return payment


def check_books_and_lists_after_a_busy_month(station):
    """The tubes and the box have to match the station's own, and a list's refill has to be accepted."""
    auditor = add_account("auditor")
    now = datetime.now(timezone.utc)
    opened = now.replace(hour=0, minute=0, second=0, microsecond=0) - timedelta(days=DAYS)
    rng = random.Random(1)
    first_refill = dict(station.tubes)

    # Each day's upload goes to both copies at once.
    with ThreadPoolExecutor(2) as pool:
        for day in range(DAYS):
            times = [opened + timedelta(days=day, minutes=1 + i) for i in range(PAYMENTS_PER_DAY)]
            through, sales = opened + timedelta(days=day + 1), [station.sell(at, rng) for at in times]
            list(pool.map(lambda port: station.upload(through, sales, port), PORTS))

    # The first refill is recorded last, so the whole month has to be derived again.
    with timed("taking the box"):
        box = station.take_box(now)
    with timed("a backdated refill"):
        station.refill(opened, first_refill)
    station.upload(now, [])

    levels = station.levels(station.collector)
    assert levels == station.tubes, levels
    verdict = call(auditor, f"/boxes/{box}/counts", {"counted": as_cash(station.box)})
    assert verdict == {"status": "balanced", "differences": []}, verdict
    assert call(auditor, f"/boxes/{box}")["unexplained_change"] == {}

    for days_ahead in [1, 31]:
        with timed(f"a packing list for {days_ahead} days"):
            packing = station.packing_list(now + timedelta(days=days_ahead))
        assert packing["weekdays_replayed"] == 20, packing

    assert packing["lasts"] is False and packing["refill"], packing
    station.refill(now + timedelta(seconds=1), packing["refill"])


def check_that_a_long_unvisited_station_gets_answers(station):
    """A station uploads its old payments before any visit, so each reply has to add them all up."""
    now = datetime.now(timezone.utc)
    next_visit = now + timedelta(days=7)

    # Its clock had stopped, so most of them are on one Monday. Each has every coin on both sides,
    # and so is as much work as several sales.
    stopped = now - timedelta(weeks=6, days=now.weekday())
    taken, returned = Counter(COINS * 2), Counter(COINS)
    for _ in range(STOPPED_DAYS):
        payments = [station.payment(stopped, sum(COINS), taken, returned) for _ in range(PAYMENTS_PER_DAY)]
        station.upload(stopped, payments)

    station.upload(now, [])
    with timed("a packing list from one huge day"):
        packing = station.packing_list(next_visit)
    assert (packing["weekdays_replayed"], packing["lasts"], packing["refill"]) == (1, True, {}), packing

    # That left each tube one short of full.
    station.tubes = {coin: CAPACITY - 1 for coin in COINS}
    rng = random.Random(1)
    for days_ago in range(DAYS, 0, -1):
        at = now - timedelta(days=days_ago)
        station.upload(at, [station.sell(at, rng) for _ in range(PAYMENTS_PER_DAY)])

    with timed("a first packing list"):
        packing = station.packing_list(next_visit)
    assert packing["weekdays_replayed"] == 20 and packing["refill"], packing

    # Each other route that adds them up has to answer too, even with many collectors asking.
    collectors = [add_account("collector") for _ in range(12)]
    with ThreadPoolExecutor(len(collectors)) as pool:
        for levels in pool.map(station.levels, collectors):
            assert levels == station.tubes, levels

    with timed("a first visit"):
        station.take_box(now)
    station.upload(now, [station.sell(now, rng)])


def check_the_longest_list(station):
    """Every day is played, from two weeks ago to a month ahead, and every tube has a reserve and rolls."""
    today = datetime.now(timezone.utc).replace(hour=0, minute=0, second=0, microsecond=0)
    for days_ago in range(14 + DAYS, 14, -1):
        at = today - timedelta(days=days_ago)
        rng = random.Random(days_ago)
        station.upload(at, [station.sell(at, rng) for _ in range(PAYMENTS_PER_DAY)])

    settings = {
        "saturdays": True,
        "sundays": True,
        "reserve": {str(coin): 100 for coin in COINS},
        "roll_sizes": {str(coin): ROLL_SIZE for coin in COINS},
    }
    assert station.set_planning(settings, PORTS[1]) == settings

    # The clock is read again in case midnight has passed, which could leave 11 weekdays missing.
    now = datetime.now(timezone.utc)
    station.upload(now - timedelta(days=14), [])
    with timed("the longest packing list"):
        packing = station.packing_list(now + timedelta(days=31))
    days = [packing[field] for field in ["weekdays_missing", "weekdays_replayed", "weekend_days_replayed"]]
    assert days == [10, 20, 8], packing
    assert packing["lasts"] is False and packing["keeps_reserve"] is False and packing["runs_out_on"], packing

    # Each tube gets whole rolls, or else is filled, and the list can be recorded as it is.
    for tube in packing["tubes"]:
        count = packing["refill"].get(str(tube["denomination"]), 0)
        assert count % ROLL_SIZE == 0 or tube["coins"] + count == CAPACITY, packing
    station.refill(now, packing["refill"])


# Large notes and a shortage of the smallest coins are the hardest case for making change.
HARD_PRICES, HARD_PIECES = [147, 149, 350, 390], [20, 50, 100, 2000, 5000] + [200] * 50

with serving(PORTS):
    north = SimulatedStation("North", [149, 250, 380, 420, 675], [20, 50, 100, 100, 200, 200, 200, 500, 1000])
    south = SimulatedStation("South", HARD_PRICES, HARD_PIECES)
    east = FickleStation("East", [149, 250, 380], [20, 50, 100, 200, 200, 500, 2000])
    for busy in [north, south, east]:
        check_books_and_lists_after_a_busy_month(busy)

    west = SimulatedStation("West", [149, 250, 380], [20, 50, 100, 200, 200, 500])
    check_that_a_long_unvisited_station_gets_answers(west)
    check_the_longest_list(SimulatedStation("Far", HARD_PRICES, HARD_PIECES))
