#!/usr/bin/env python3
"""Starts the built server with bad settings, including the runtime's own, which no scene reads."""
import http.client
import itertools
import json
import os
import shutil
import subprocess
from contextlib import contextmanager

SETTINGS = {
    "OBSERVER_TOKENS": "olga:olga-example-token",
    "SCIENTIST_TOKENS": "ann:ann-example-token,bo:bo-example-token,cy:cy-example-token",
    "QUORUM": "2",
    "QUIET_PERIOD": "1h",
    "DATA": "copy",
}
WITHOUT_CY = {"SCIENTIST_TOKENS": "ann:ann-example-token,bo:bo-example-token"}


@contextmanager
def started(**changes):
    """Yields the exit code of a start that's refused, or None while it serves."""
    environment = os.environ | SETTINGS | changes
    with subprocess.Popen([os.environ["PROGRAM"]], env=environment, stdout=subprocess.PIPE) as server:
        try:
            yield None if server.stdout.readline() else server.wait(timeout=60)
        finally:
            server.kill()


def call(name, path, body=None):
    connection = http.client.HTTPConnection("127.0.0.1", int(os.environ["PORT"]), timeout=60)
    headers = {"authorization": f"Bearer {name}-example-token", "content-type": "application/json"}
    connection.request("POST" if body else "GET", path, body and json.dumps(body), headers)
    reply = connection.getresponse()
    answer = json.load(reply)
    connection.close()
    assert reply.status in (200, 201), answer
    return answer


def vote(name, motion):
    return call(name, f"{motion}/votes", {"round": 1, "in_favor": True})


def records():
    return [call("olga", path) for path in ["/level", "/policy", "/evidence", "/ballots", "/challenges"]]


def start_without_cy(mistake):
    """Tries a start on a new copy of the data, and returns its exit code, or None if it served."""
    shutil.rmtree("copy", ignore_errors=True)
    shutil.copytree("original", "copy")
    with started(**WITHOUT_CY | mistake) as exit_code:
        return exit_code


first_start = os.environ | SETTINGS | {"DATA": "original", "FIRST_START": "1"}
subprocess.run([os.environ["PROGRAM"]], env=first_start, check=True)
with started(DATA="original"):
    unrest = {"description": "Ash", "unrest": True, "observed_at": "2027-01-05T09:30:00Z"}
    report = call("olga", "/evidence", unrest)["id"]
    ballot = "/ballots/" + call("cy", "/ballots", {"level": "warning", "reason": "Ash"})["id"]
    doubt = "/challenges/" + call("cy", "/challenges", {"evidence": [report], "reason": "A cloud"})["id"]
    for motion in [ballot, doubt]:
        vote("cy", motion)
    before = records()

# With PORT=0 there's no port to reserve, and the server uses one core.
for mistake in [
    {"STET_CORES": "auto"},
    {"STET_CORES": "1.5"},
    {"STET_CORES": "auto", "PORT": "0"},
    {"HOST": "auto", "PORT": "0"},
]:
    assert start_without_cy(mistake) == 2, mistake
    with started():
        assert records() == before, mistake
        assert vote("ann", ballot)["status"] == "carried"

# These are the settings that `stet needs -v` lists, and then the runtime's.
NAMES = """
    BACKUP_MAX_LAG BACKUP_SENT DATA DATA_THERE FIRST_START HOST HOSTS OBSERVER_TOKENS PORT QUIET_PERIOD
    QUORUM SCIENTIST_TOKENS STET_AUDIT STET_BEHIND_PROXY STET_LINGER STET_TAKE_OVER STET_TAKE_OVER_COLD
    MORE_DATA STET_BACKGROUND_THREADS STET_CORES STET_MEMORY
""".split()
ODD_VALUES = ["auto", "1.5", "-1", "192.0.2.1"]  # No machine has that address.
WAYS_TO_LISTEN = [{}, {"PORT": "0"}, {"STET_TAKE_OVER": "1"}]

harmful = []
for way, name, value in itertools.product(WAYS_TO_LISTEN, NAMES, ODD_VALUES):
    mistake = way | {name: value}
    if start_without_cy(mistake) is not None:
        with started():
            if records() != before:
                harmful.append(mistake)
assert not harmful, harmful
