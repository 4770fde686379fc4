#!/usr/bin/env python3
"""Checks that a wide gap between two denominations doesn't slow a busy station's list for a month ahead."""
from datetime import datetime, timedelta, timezone

from service import PORTS, Station, pay_largest_first, serving, timed

CAPACITY = 1000
PAYMENTS_PER_DAY = 1000
DAYS = 28
TODAY = datetime.now(timezone.utc).replace(hour=0, minute=0, second=0, microsecond=0)


def busy_station(coins, price, notes):
    """Each customer pays with that many 1000s, and gets the largest coins left."""
    station = Station(f"tubes of {coins}, and a price of {price}", coins, CAPACITY)
    station.set_planning({"saturdays": True, "sundays": True})
    tubes = {coin: CAPACITY for coin in coins}
    station.refill(TODAY - timedelta(days=60), tubes)

    def sell(at):
        return station.payment(at, price, {1000: notes}, pay_largest_first(tubes, 1000 * notes - price))

    for days_ago in range(DAYS, 0, -1):
        midnight = TODAY - timedelta(days=days_ago)
        sales = [sell(midnight + timedelta(minutes=1 + i)) for i in range(PAYMENTS_PER_DAY)]
        station.upload(midnight + timedelta(days=1), sales)

    return station


def timed_list(station):
    """Returns the list, and how many seconds it took."""
    with timed(station.name) as timer:
        packing = station.packing_list(TODAY + timedelta(days=31))
    return packing, timer.seconds


with serving(PORTS[:1]):
    for price, notes, refill in [
        (550, 1, {"1": 750, "5": 1000, "10": 1000}),
        (1100, 2, {"1": 1000, "5": 1000, "10": 1000, "500": 40}),
    ]:
        packing, with_gap = timed_list(busy_station([1, 5, 10, 500], price, notes))
        verdict = (packing["refill"], packing["lasts"], packing["runs_out_on"])
        assert verdict == (refill, False, str(TODAY.date())), packing

        _, with_eight = timed_list(busy_station([1, 2, 5, 10, 20, 50, 100, 200], price, notes))
        assert with_gap <= with_eight, (with_gap, with_eight)
