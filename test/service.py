"""Starts the built server and calls it, for the scripts in this folder."""
import json
import os
import subprocess
import time
import urllib.error
import urllib.request
from contextlib import contextmanager

ADMIN = "the-admin-token-for-this-script"
PORTS = [int(os.environ["PORT"]), int(os.environ["PORT"]) + 1]


def call(token, path, body=None, port=PORTS[0], method=None):
    request = urllib.request.Request(
        f"http://127.0.0.1:{port}{path}",
        data=None if body is None else json.dumps(body).encode(),
        headers={"authorization": f"Bearer {token}", "content-type": "application/json"},
        method=method,
    )
    try:
        with urllib.request.urlopen(request, timeout=90) as reply:
            return json.load(reply)
    except urllib.error.HTTPError as refusal:
        raise AssertionError(f"{path}: {refusal.code} {refusal.read()}") from None


def timed(label, *arguments):
    started = time.monotonic()
    reply = call(*arguments)
    print(f"{label}: {time.monotonic() - started:.2f} s")
    return reply


def wait_for(port):
    for _ in range(600):
        try:
            return urllib.request.urlopen(f"http://127.0.0.1:{port}/healthz", timeout=5).close()
        except OSError:
            time.sleep(0.1)
    raise AssertionError("the server didn't start")


def add_account(role, **more):
    account = call(ADMIN, "/accounts", {"name": role, "role": role, **more})
    return call(ADMIN, f"/accounts/{account['id']}/token", {})["token"]


@contextmanager
def serving(ports):
    servers = [
        subprocess.Popen([os.environ["PROGRAM"]], env={**os.environ, "PORT": str(port), "ADMIN_TOKEN": ADMIN})
        for port in ports
    ]
    try:
        for port in ports:
            wait_for(port)
        yield
    finally:
        for server in servers:
            server.terminate()
            server.wait()
