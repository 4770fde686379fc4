#!/usr/bin/env python3
"""Has a station report every denomination that there is, and checks that auditors still get answers."""
from concurrent.futures import ThreadPoolExecutor
from datetime import datetime, timedelta, timezone

from service import PORTS, Station, add_account, call, serving, timed

EVERY_KIND = range(1, 100_001)
RECOUNTS = 15


def one_of_each(kinds):
    return {str(kind): 1 for kind in kinds}


def in_chunks(items, size):
    return [items[start : start + size] for start in range(0, len(items), size)]


class TamperedStation(Station):
    def __init__(self, name):
        super().__init__(name, coins=[20], capacity=100)
        self.at = datetime.now(timezone.utc) - timedelta(days=1)
        self.boxes = []

    def fill_box(self, returned, taken=()):
        """The station reports one of each of these kinds, and then its box is taken."""
        self.at += timedelta(minutes=1)
        moves = [({}, one_of_each(kinds)) for kinds in in_chunks(returned, 32)]
        moves += [(one_of_each(kinds), {}) for kinds in in_chunks(taken, 10)]
        for batch in in_chunks(moves, 1000):
            self.upload(self.at, [self.payment(self.at, 0, went_in, came_out) for went_in, came_out in batch])

        self.boxes.append(self.take_box(self.at))


def listed_boxes(auditor, query=""):
    """Follows `next` to the end, and yields each box."""
    after = ""
    while after is not None:
        page = call(auditor, f"/boxes?{query}&after={after}")
        assert page["items"], page
        yield from page["items"]
        after = page.get("next")


def check_that_each_large_box_is_listed_once(auditor):
    station = TamperedStation("North")
    for _ in range(12):
        station.fill_box(returned=EVERY_KIND)

    for query in ["", f"station_id={station.id}"]:
        found = [(box["id"], len(box["unexplained_change"])) for box in listed_boxes(auditor, query)]
        assert found == [(box, len(EVERY_KIND)) for box in reversed(station.boxes)], found


def check_that_the_largest_boxes_can_be_audited(auditor):
    """Every kind is both expected and unexplained, and each count adds another copy of what was expected."""
    station = TamperedStation("South")
    for _ in range(2):
        station.fill_box(returned=EVERY_KIND, taken=EVERY_KIND)

    older, newer = station.boxes
    for box in [older] + [newer] * RECOUNTS:
        verdict = call(auditor, f"/boxes/{box}/counts", {"counted": {}})

    # Only the 20 is missing, which went in its tube.
    assert len(verdict["differences"]) == len(EVERY_KIND) - 1
    with timed("the largest box"):
        details = call(auditor, f"/boxes/{newer}")
    assert [count["expected_then"] for count in details["counts"]] == [details["expected"]] * RECOUNTS

    def list_differences(_):
        return [(box["id"], len(box["differences"])) for box in listed_boxes(auditor, f"station_id={station.id}")]

    with ThreadPoolExecutor(8) as pool:
        for found in pool.map(list_differences, range(8)):
            assert found == [(newer, len(EVERY_KIND) - 1), (older, len(EVERY_KIND) - 1)], found


with serving(PORTS[:1]):
    check_that_each_large_box_is_listed_once(add_account("auditor"))
    check_that_the_largest_boxes_can_be_audited(add_account("auditor"))
