#!/usr/bin/env python3
"""Files 20,000 reports on the built server, and has them all dismissed. Then fills a store.

For the worst case, in which one report reopens 20,000 challenges, set CHALLENGE_SIZE=1.
"""
import http.client
import json
import os
import subprocess
import time
from concurrent.futures import ThreadPoolExecutor
from contextlib import contextmanager
from datetime import datetime, timedelta, timezone

REPORTS = 20_000
CHALLENGE_SIZE = int(os.environ.get("CHALLENGE_SIZE", 200))
LONGEST_TEXT = "\x01" * 4000  # JSON takes six bytes for each of these.
SETTINGS = {
    "OBSERVER_TOKENS": "olga:olga-example-token",
    "SCIENTIST_TOKENS": "ann:ann-example-token,bo:bo-example-token,cy:cy-example-token",
    "QUORUM": "2",
    "QUIET_PERIOD": "72h",
}


@contextmanager
def new_server(**changes):
    environment = os.environ | SETTINGS | changes
    subprocess.run([os.environ["PROGRAM"]], env=environment | {"FIRST_START": "1"}, check=True)
    server = subprocess.Popen([os.environ["PROGRAM"]], env=environment, stdout=subprocess.PIPE)
    try:
        assert server.stdout.readline(), "the server didn't start"
        yield
    finally:
        server.kill()
        server.wait()


def call(name, path, body=None):
    connection = http.client.HTTPConnection("127.0.0.1", int(os.environ["PORT"]), timeout=60)
    headers = {"authorization": f"Bearer {name}-example-token", "content-type": "application/json"}
    text = None if body is None else json.dumps(body)
    connection.request("GET" if body is None else "POST", path, text, headers)
    reply = connection.getresponse()
    answer = reply.status, json.load(reply)
    connection.close()
    return answer


def at_once(action, items):
    with ThreadPoolExecutor(16) as pool:
        return list(pool.map(action, items))


def report(observed_at, unrest=True, description="Ash"):
    body = {"description": description, "unrest": unrest, "observed_at": observed_at.isoformat()}
    return call("olga", "/evidence", body)


def challenge(ids, reason=LONGEST_TEXT):
    return call("olga", "/challenges", {"evidence": ids, "reason": reason})


def vote(name, id, round=1):
    return call(name, f"/challenges/{id}/votes", {"round": round, "in_favor": True})


def blocked_by():
    return call("olga", "/policy")[1]["downgrades_blocked_by"]


def fill_store():
    """Files reports that reopen nothing. A little memory may be freed after the first is refused."""
    for description in [LONGEST_TEXT, "Calm"]:
        refused_in_a_row = 0
        while refused_in_a_row < 30:
            status, _ = report(datetime.now(timezone.utc) + timedelta(minutes=1), False, description)
            assert status in (201, 507), status
            refused_in_a_row = refused_in_a_row + 1 if status == 507 else 0
            time.sleep(0.01 if refused_in_a_row else 0)


now = datetime.now(timezone.utc)

with new_server(DATA="many"):
    # A sensor whose clock is stuck files every report with the same time.
    genuine = report(now - timedelta(hours=1))[1]["id"]
    ids = sorted(at_once(lambda _: report(now)[1]["id"], range(REPORTS)))
    assert blocked_by() == ids[-1]

    groups = [ids[at : at + CHALLENGE_SIZE] for at in range(0, REPORTS, CHALLENGE_SIZE)]
    challenges = at_once(lambda group: challenge(group)[1]["id"], groups)
    assert set(at_once(lambda id: vote("ann", id)[0], challenges)) == {200}

    began = time.monotonic()
    assert report(now - timedelta(hours=2))[0] == 201
    print(f"reopening {len(challenges)} challenges took {time.monotonic() - began:.3f} s")

    for name, status in [("ann", "pending"), ("bo", "carried")]:
        assert set(at_once(lambda id: vote(name, id, round=2)[1]["status"], challenges)) == {status}
    assert blocked_by() == genuine

with new_server(DATA="full", STET_MEMORY="80M"):
    ids = [report(now)[1]["id"] for _ in range(2)]
    pending = challenge(ids[:1], "A cloud")[1]["id"]
    assert vote("ann", pending)[0] == 200

    # The reserve is there for a raise, and not for a challenge.
    for name, path, body, status in [
        ("ann", "/challenges", {"evidence": ids[1:], "reason": "A cloud"}, 507),
        ("bo", f"/challenges/{pending}/votes", {"round": 1, "in_favor": True}, 507),
        ("olga", f"/challenges/{pending}/withdraw", {}, 507),
        ("ann", "/ballots", {"level": "warning", "reason": "Ash plume"}, 201),
    ]:
        fill_store()
        assert call(name, path, body)[0] == status, path
