#!/usr/bin/env python3
"""Runs the built server: the largest inputs, many callers at once, a kill and a full store."""
import http.client
import json
import os
import subprocess
from concurrent.futures import ThreadPoolExecutor
from datetime import datetime, timedelta, timezone

SCIENTISTS = [f"scientist{i}" for i in range(100)]
QUORUM = 60
REPORTS = 2000
LONGEST_TEXT = "\x01" * 4000  # JSON takes six bytes for each of these.


def token(name):
    return f"{name}-0123456789abcdef"


def environment(changes):
    settings = {
        "OBSERVER_TOKENS": f"olga:{token('olga')}",
        "SCIENTIST_TOKENS": ",".join(f"{name}:{token(name)}" for name in SCIENTISTS),
        "QUORUM": str(QUORUM),
        "QUIET_PERIOD": "72h",
    }
    return os.environ | settings | changes


def create(**changes):
    subprocess.run([os.environ["PROGRAM"]], env=environment(changes | {"FIRST_START": "1"}), check=True)


def start(**changes):
    server = subprocess.Popen([os.environ["PROGRAM"]], env=environment(changes), stdout=subprocess.PIPE)
    assert server.stdout.readline(), "the server didn't start"
    return server


def call(name, path, body=None):
    connection = http.client.HTTPConnection("127.0.0.1", int(os.environ["PORT"]), timeout=60)
    headers = {"authorization": f"Bearer {token(name)}", "content-type": "application/json"}
    connection.request("POST" if body else "GET", path, body and json.dumps(body), headers)
    reply = connection.getresponse()
    answer = reply.status, json.load(reply)
    connection.close()
    return answer


def at_once(action, items):
    with ThreadPoolExecutor(16) as pool:
        return list(pool.map(action, items))


def every_row(path, field):
    rows, cursor = [], ""
    while cursor is not None:
        _, page = call("olga", f"{path}?limit=200&from={cursor}")
        rows += page[field]
        cursor = page["next"]
    return rows


def propose(level, reason=LONGEST_TEXT):
    status, ballot = call(SCIENTISTS[0], "/ballots", {"level": level, "reason": reason})
    assert status == 201, ballot
    return f"/ballots/{ballot['id']}"


def votes_in_favor(ballot, round, names=SCIENTISTS):
    body = {"round": round, "in_favor": True}
    return at_once(lambda name: call(name, f"{ballot}/votes", body)[0], names)


def report_unrest(hours_ago, description=LONGEST_TEXT):
    observed_at = (datetime.now(timezone.utc) - timedelta(hours=hours_ago)).isoformat()
    body = {"description": description, "unrest": True, "observed_at": observed_at}
    return call("olga", "/evidence", body)[0]


def fill_store():
    """One observer files reports until not even the shortest fits. They're ahead of every vote."""
    for description in [LONGEST_TEXT, "Ash"]:
        refused_in_a_row = 0
        for _ in range(50_000):
            # A little memory may be freed after the first is refused.
            status = report_unrest(-0.01, description)
            refused_in_a_row = refused_in_a_row + 1 if status == 507 else 0
            if refused_in_a_row == 30:
                break
        assert refused_in_a_row == 30


create(DATA="side_by_side")
server = start(DATA="side_by_side")
try:
    # Each raise is one vote short, and keeps every vote while the lower ones carry.
    raises = {level: propose(level) for level in ["advisory", "watch", "warning"]}
    for ballot in raises.values():
        assert set(votes_in_favor(ballot, 1, SCIENTISTS[1:QUORUM])) == {200}
    for level, ballot in raises.items():
        assert votes_in_favor(ballot, 1, SCIENTISTS[:1]) == [200]
        assert call("olga", "/level")[1]["level"] == level
finally:
    server.kill()
    server.wait()

create()
server = start()
try:
    # Exactly a quorum of the votes get in before the raise is decided.
    statuses = votes_in_favor(propose("warning"), round=1)
    assert sorted(statuses) == [200] * QUORUM + [409] * (len(SCIENTISTS) - QUORUM), statuses

    # A flood of late reports reopens a downgrade once, and blocks it.
    downgrade = propose("normal")
    assert call(SCIENTISTS[0], f"{downgrade}/votes", {"round": 1, "in_favor": True})[0] == 200
    assert set(at_once(report_unrest, range(1, REPORTS + 1))) == {201}
    assert set(votes_in_favor(downgrade, round=2)) == {200}

    server.kill()
    server.wait()
    server = start()
    _, ballot = call("olga", downgrade)
    assert (ballot["status"], ballot["in_favor"]) == ("pending", len(SCIENTISTS)), ballot
    assert call("olga", "/level")[1]["level"] == "warning"
    assert len(every_row("/ballots", "ballots")) == 2
    assert len(every_row(f"{downgrade}/votes", "votes")) == 1 + len(SCIENTISTS)
    assert [row["description"] for row in every_row("/evidence", "evidence")] == [LONGEST_TEXT] * REPORTS

    server.terminate()
    assert server.wait(timeout=30) == 0, "the server didn't stop cleanly"
finally:
    server.kill()

create(DATA="full")
server = start(DATA="full", STET_MEMORY="80M", QUORUM="3")
try:
    warning = propose("warning")
    assert votes_in_favor(warning, 1, SCIENTISTS[:1]) == [200]

    # The scientists can still raise the level in a full store.
    fill_store()
    assert votes_in_favor(propose("watch", reason="Ash plume"), 1, SCIENTISTS[:3]) == [200] * 3
    assert call("olga", "/level")[1]["level"] == "watch"

    # So can a raise that has outlasted another.
    fill_store()
    assert votes_in_favor(warning, 1, SCIENTISTS[1:3]) == [200] * 2
    assert call("olga", "/level")[1]["level"] == "warning"
finally:
    server.kill()
