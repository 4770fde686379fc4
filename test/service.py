"""Starts the built server and calls it, for the scripts in this folder."""
import json
import os
import subprocess
import time
import urllib.error
import urllib.request
from collections import Counter
from contextlib import contextmanager
from types import SimpleNamespace

ADMIN = "the-admin-token-for-this-script"
PORTS = [int(os.environ["PORT"]), int(os.environ["PORT"]) + 1]


def call(token, path, body=None, port=PORTS[0], method=None):
    request = urllib.request.Request(
        f"http://127.0.0.1:{port}{path}",
        data=None if body is None else json.dumps(body).encode(),
        headers={"authorization": f"Bearer {token}", "content-type": "application/json"},
        method=method,
    )
    try:
        with urllib.request.urlopen(request, timeout=90) as reply:
            return json.load(reply)
    except urllib.error.HTTPError as refusal:
        raise AssertionError(f"{path}: {refusal.code} {refusal.read()}") from None


@contextmanager
def timed(label):
    """Prints how long its block took, and yields an object that then has that in `seconds`."""
    timer, started = SimpleNamespace(), time.monotonic()
    yield timer
    timer.seconds = time.monotonic() - started
    print(f"{label}: {timer.seconds:.2f} s")


def wait_for(port):
    for _ in range(600):
        try:
            return urllib.request.urlopen(f"http://127.0.0.1:{port}/healthz", timeout=5).close()
        except OSError:
            time.sleep(0.1)
    raise AssertionError("the server didn't start")


@contextmanager
def serving(ports):
    servers = [
        subprocess.Popen([os.environ["PROGRAM"]], env={**os.environ, "PORT": str(port), "ADMIN_TOKEN": ADMIN})
        for port in ports
    ]
    try:
        for port in ports:
            wait_for(port)
        yield
    finally:
        for server in servers:
            server.terminate()
            server.wait()


def add_account(role, **more):
    account = call(ADMIN, "/accounts", {"name": role, "role": role, **more})
    return call(ADMIN, f"/accounts/{account['id']}/token", {})["token"]


def as_cash(counts):
    return {str(denomination): count for denomination, count in counts.items() if count}


def pay_largest_first(tubes, due):
    """Takes change out of `tubes` and returns it. The customer is short-changed of any that's lacking."""
    returned = Counter()
    for coin in sorted(tubes, reverse=True):
        returned[coin] = min(tubes[coin], due // coin)
        tubes[coin] -= returned[coin]
        due -= coin * returned[coin]
    return returned


class Station:
    """Adds a station in UTC to the server, with its own account and a collector, and makes their calls."""

    def __init__(self, name, coins, capacity):
        tubes = [{"denomination": coin, "capacity": capacity} for coin in coins]
        self.name = name
        self.id = call(ADMIN, "/stations", {"name": name, "time_zone": "UTC", "tubes": tubes})["id"]
        self.path = f"/stations/{self.id}"
        self.token = add_account("station", station_id=self.id)
        self.collector = add_account("collector")
        self.last_number = 0

    def payment(self, at, price, taken, returned):
        """Returns the station's next payment, which its next upload has to include."""
        self.last_number += 1
        return {
            "number": self.last_number,
            "at": at.isoformat(),
            "price": price,
            "taken": as_cash(taken),
            "returned": as_cash(returned),
        }

    def upload(self, through, payments, port=PORTS[0]):
        receipt = call(self.token, "/payments", {"through": through.isoformat(), "payments": payments}, port)
        assert receipt == {"next_number": self.last_number + 1}, receipt

    def refill(self, at, coins):
        call(self.collector, f"{self.path}/visits", {"at": at.isoformat(), "refill": as_cash(coins)})

    def take_box(self, at):
        """Returns the box's id."""
        visit = {"at": at.isoformat(), "box_seal": f"{self.name} at {at}"}
        return call(self.collector, f"{self.path}/visits", visit)["id"]

    def levels(self, caller):
        return {tube["denomination"]: tube["coins"] for tube in call(caller, f"{self.path}/tubes")["tubes"]}

    def set_planning(self, settings, port=PORTS[0]):
        return call(ADMIN, f"{self.path}/planning", settings, port, "PUT")

    def packing_list(self, next_visit):
        return call(self.collector, f"{self.path}/packing-list?next_visit={next_visit.date()}")
