#!/usr/bin/env python3
"""Asks for month-ahead lists at busy stations that have a wide gap between two of their coins."""
import time
from collections import Counter
from datetime import datetime, timedelta, timezone

from service import ADMIN, PORTS, add_account, call, serving

CAPACITY = 1000
PAYMENTS_PER_DAY = 1000
DAYS = 28
TODAY = datetime.now(timezone.utc).replace(hour=0, minute=0, second=0, microsecond=0)


def add_station(coins, price, notes):
    """Each customer pays with that many 1000s, and gets the largest coins left. Returns the list's path."""
    name = f"{coins} at {price}"
    layout = [{"denomination": coin, "capacity": CAPACITY} for coin in coins]
    station_id = call(ADMIN, "/stations", {"name": name, "time_zone": "UTC", "tubes": layout})["id"]
    path, uploader = f"/stations/{station_id}", add_account("station", station_id=station_id)
    call(ADMIN, f"{path}/planning", {"saturdays": True, "sundays": True}, PORTS[0], "PUT")

    tubes = Counter({coin: CAPACITY for coin in coins})
    filled = {"at": (TODAY - timedelta(days=60)).isoformat(), "refill": tubes}
    call(add_account("collector"), f"{path}/visits", filled)

    for day in range(DAYS):
        midnight, payments = TODAY - timedelta(days=DAYS - day), []
        for i in range(PAYMENTS_PER_DAY):
            returned, due = {}, 1000 * notes - price
            for coin in reversed(coins):
                returned[coin] = min(tubes[coin], due // coin)
                tubes[coin] -= returned[coin]
                due -= coin * returned[coin]

            number, at = day * PAYMENTS_PER_DAY + i + 1, (midnight + timedelta(minutes=1 + i)).isoformat()
            payments.append({"number": number, "at": at, "price": price, "taken": {1000: notes}, "returned": returned})

        call(uploader, "/payments", {"through": (midnight + timedelta(days=1)).isoformat(), "payments": payments})

    return f"{path}/packing-list?next_visit={TODAY.date() + timedelta(days=31)}"


def make_list(coins, price, notes):
    """Returns the list, and how many seconds it took."""
    wanted = add_station(coins, price, notes)
    started = time.monotonic()
    packing = call(ADMIN, wanted)
    seconds = time.monotonic() - started
    print(f"tubes of {coins}, and a price of {price}: {seconds:.2f} s")
    return packing, seconds


with serving(PORTS[:1]):
    for price, notes, refill in [
        (550, 1, {"1": 750, "5": 1000, "10": 1000}),
        (1100, 2, {"1": 1000, "5": 1000, "10": 1000, "500": 40}),
    ]:
        packing, with_gap = make_list([1, 5, 10, 500], price, notes)
        verdict = (packing["refill"], packing["lasts"], packing["runs_out_on"])
        assert verdict == (refill, False, str(TODAY.date())), packing

        _, with_eight = make_list([1, 2, 5, 10, 20, 50, 100, 200], price, notes)
        assert with_gap <= with_eight, (with_gap, with_eight)
