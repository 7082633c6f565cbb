#!/usr/bin/env python3
"""Has many scientists vote on the built server, once reports have filled its memory."""
import http.client
import json
import os
import shutil
import subprocess
import time
from contextlib import contextmanager
from datetime import datetime, timedelta, timezone

HUNDRED = [f"scientist{i}" for i in range(100)]


def token(name):
    return f"{name}-0123456789abcdef"


def environment(folder, scientists, quorum, memory="80M"):
    return os.environ | {
        "DATA": folder,
        "OBSERVER_TOKENS": f"olga:{token('olga')}",
        "SCIENTIST_TOKENS": ",".join(f"{name}:{token(name)}" for name in scientists),
        "QUORUM": str(quorum),
        "QUIET_PERIOD": "1h",
        "STET_MEMORY": memory,
    }


@contextmanager
def serving(folder, scientists, quorum, memory="80M"):
    settings = environment(folder, scientists, quorum, memory)
    with subprocess.Popen([os.environ["PROGRAM"]], env=settings, stdout=subprocess.PIPE) as server:
        try:
            assert server.stdout.readline(), "the server didn't start"
            yield
        finally:
            server.kill()


def call(name, path, body=None):
    connection = http.client.HTTPConnection("127.0.0.1", int(os.environ["PORT"]), timeout=60)
    headers = {"authorization": f"Bearer {token(name)}", "content-type": "application/json"}
    connection.request("POST" if body else "GET", path, body and json.dumps(body), headers)
    reply = connection.getresponse()
    answer = reply.status, json.load(reply)
    connection.close()
    return answer


def fill_store():
    """Files reports that predate no vote. A little memory may be freed after the first is refused."""
    for description in ["a" * 4000, "a"]:
        refused_in_a_row = 0
        while refused_in_a_row < 30:
            observed_at = (datetime.now(timezone.utc) + timedelta(minutes=1)).isoformat()
            body = {"description": description, "unrest": False, "observed_at": observed_at}
            status, _ = call("olga", "/evidence", body)
            assert status in (201, 507), status
            refused_in_a_row = refused_in_a_row + 1 if status == 507 else 0
            time.sleep(0.01 if refused_in_a_row else 0)


def propose(name, level):
    status, ballot = call(name, "/ballots", {"level": level, "reason": "Ash"})
    assert status == 201, ballot
    return f"/ballots/{ballot['id']}"


def vote(name, ballot, in_favor=True):
    return call(name, f"{ballot}/votes", {"round": 1, "in_favor": in_favor})[0]


def all_vote(names, ballot, in_favor=True):
    for name in names:
        status = vote(name, ballot, in_favor)
        assert status == 200, (status, tally(ballot))


def tally(ballot):
    _, shown = call("olga", ballot)
    return shown["status"], shown["in_favor"], shown["against"]


def level():
    return call("olga", "/level")[1]["level"]


# Filling a store is slow, so each case tops up a copy of this one.
first_start = environment("full", HUNDRED, 60) | {"FIRST_START": "1"}
subprocess.run([os.environ["PROGRAM"]], env=first_start, check=True)
with serving("full", HUNDRED, 60):
    fill_store()

with serving(shutil.copytree("full", "sixty"), HUNDRED, 60):
    warning = propose(HUNDRED[0], "warning")
    fill_store()
    all_vote(HUNDRED[:5], warning, in_favor=False)
    all_vote(HUNDRED[5:65], warning)
    assert (level(), tally(warning)) == ("warning", ("carried", 60, 5))

# That outlasts a restart. A downgrade that begins while there's room doesn't get the reserve.
with serving("sixty", HUNDRED, 2, memory="160M"):
    assert (level(), tally(warning)) == ("warning", ("carried", 60, 5))
    normal = propose(HUNDRED[0], "normal")
    all_vote(HUNDRED[:1], normal)

with serving("sixty", HUNDRED, 2):
    fill_store()
    assert vote(HUNDRED[1], normal) == 507
    assert (level(), tally(normal)) == ("warning", ("pending", 1, 0))

with serving(shutil.copytree("full", "unanimous"), HUNDRED, 100):
    warning = propose(HUNDRED[0], "warning")
    fill_store()
    all_vote(HUNDRED, warning)
    assert (level(), tally(warning)) == ("warning", ("carried", 100, 0))

# A raise takes a vote at every size up to README.md's limits, and carries at the size where it grows
# the most. These are proposed in a full store, and read back from disk on the way.
LARGEST = [f"scientist{i}".ljust(96, "x") for i in range(128)]
with serving(shutil.copytree("full", "largest"), LARGEST, 65):
    fill_store()
    advisory, watch, warning = [propose(LARGEST[0], to) for to in ["advisory", "watch", "warning"]]
    for ballot in [advisory, watch, warning]:
        all_vote(LARGEST[:64], ballot)

with serving("largest", LARGEST, 65):
    fill_store()
    all_vote(LARGEST[64:65], watch)
    assert (level(), tally(advisory)) == ("watch", ("superseded", 64, 0))
    all_vote(LARGEST[64:127], warning, in_favor=False)
    all_vote(LARGEST[127:], warning)
    assert (level(), tally(warning)) == ("warning", ("carried", 65, 63))
