#!/usr/bin/env python3
"""Runs the built server on data folders that earlier versions saved.

data/at_warning.tar.gz is from before there was a FIRST_START. Ann and Bo raised the level to
warning. Ann then voted for normal, and unrest was filed after her vote, which didn't reopen a ballot
in that version.

data/three_reports.tar.gz is from before there were challenges. Olga filed A, B and C, unrest at
09:30, 10:00 and 09:45 on 2027-01-05, and a ballot for normal is pending.

data/superseded_raise.tar.gz is from before a raise could outlast another ballot. Cy proposed warning
and voted for it, and it was superseded when Ann and Bo carried advisory.

data/split_votes.tar.gz is from before a motion had a second version. Late evidence reopened a ballot
for warning and a challenge. On each, Cy then voted against, and Ann in favor.
"""
import http.client
import json
import os
import subprocess
import tarfile
from pathlib import Path

SAVED = Path(__file__).parent / "data"
SETTINGS = {
    "OBSERVER_TOKENS": "olga:olga-example-token",
    "SCIENTIST_TOKENS": "ann:ann-example-token,bo:bo-example-token,cy:cy-example-token",
    "QUORUM": "2",
    "QUIET_PERIOD": "1h",
}


def call(path, body=None, name="olga", status=None):
    connection = http.client.HTTPConnection("127.0.0.1", int(os.environ["PORT"]), timeout=60)
    headers = {"authorization": f"Bearer {name}-example-token", "content-type": "application/json"}
    connection.request("POST" if body else "GET", path, body and json.dumps(body), headers)
    reply = connection.getresponse()
    answer = json.load(reply)
    connection.close()
    assert status in (None, reply.status), answer
    return answer


def downgrade():
    [ballot] = call("/ballots/pending")["ballots"]
    return ballot["round"], ballot["in_favor"], ballot["reopened_by"]


def unpack(folder, saved="at_warning.tar.gz"):
    with tarfile.open(SAVED / saved) as archive:
        archive.extractall(folder)
    return os.environ | SETTINGS | {"DATA": folder}


def check_opens(environment):
    server = subprocess.Popen([os.environ["PROGRAM"]], env=environment, stdout=subprocess.PIPE)
    try:
        assert server.stdout.readline(), "the server didn't start"
        assert call("/level") == {"level": "warning", "since": "2027-01-06T07:15:57.196Z"}
        assert downgrade() == (1, 1, None)

        # This doesn't predate Ann's vote, so only the rule about unrest reopens the ballot.
        unrest = {"description": "Ash", "unrest": True, "observed_at": "2027-01-06T07:15:58Z"}
        report = call("/evidence", unrest)
        assert downgrade() == (2, 0, report["id"])
    finally:
        server.kill()
        server.wait()


def block():
    [ballot] = call("/ballots/pending")["ballots"]
    return ballot["blocked_by"], ballot["blocked_until"]


def check_dismisses(environment):
    server = subprocess.Popen([os.environ["PROGRAM"]], env=environment, stdout=subprocess.PIPE)
    try:
        assert server.stdout.readline(), "the server didn't start"
        c, b, a = call("/evidence")["evidence"]
        assert all(report["challenged_by"] is report["dismissed_by"] is None for report in [a, b, c])
        assert block() == (b["id"], "2126-12-12T10:00:00.000Z")

        challenge = call("/challenges", {"evidence": [b["id"]], "reason": "A cloud"})["id"]
        for name in ["ann", "bo"]:
            call(f"/challenges/{challenge}/votes", {"round": 1, "in_favor": True}, name)
        assert call("/evidence")["evidence"] == [c, b | {"dismissed_by": challenge}, a]
        assert block() == (c["id"], "2126-12-12T09:45:00.000Z")
    finally:
        server.kill()
        server.wait()


def check_stays_superseded(environment):
    server = subprocess.Popen([os.environ["PROGRAM"]], env=environment, stdout=subprocess.PIPE)
    try:
        assert server.stdout.readline(), "the server didn't start"
        warning, advisory = call("/ballots")["ballots"]
        assert (warning["status"], advisory["status"]) == ("superseded", "carried")
        refused = call(f"/ballots/{warning['id']}/votes", {"round": 1, "in_favor": True}, "bo", 409)
        assert refused["error"] == "decided", refused

        again = call("/ballots", {"level": "warning", "reason": "Ash plume"}, "bo", 201)
        assert (again["status"], again["from_level"], again["votes"]) == ("pending", "advisory", [])
        assert call("/ballots")["ballots"] == [again, warning, advisory]
    finally:
        server.kill()
        server.wait()


def check_keeps_votes(environment):
    server = subprocess.Popen([os.environ["PROGRAM"]], env=environment, stdout=subprocess.PIPE)
    try:
        assert server.stdout.readline(), "the server didn't start"
        late, _ = call("/evidence")["evidence"]
        for kind in ["ballots", "challenges"]:
            [motion] = call(f"/{kind}/pending")[kind]
            assert (motion["round"], motion["reopened_by"]) == (2, late["id"])
            votes = [(vote["scientist"], vote["in_favor"]) for vote in motion["votes"]]
            assert votes == [("cy", False), ("ann", True)]
            voted = call(f"/{kind}/{motion['id']}/votes", {"round": 2, "in_favor": True}, "bo", 200)
            assert voted["status"] == "carried"
    finally:
        server.kill()
        server.wait()


check_keeps_votes(unpack("split", "split_votes.tar.gz"))
check_stays_superseded(unpack("superseded", "superseded_raise.tar.gz"))

# The saved reports have to be in the quiet period whenever this runs.
check_dismisses(unpack("reports", "three_reports.tar.gz") | {"QUIET_PERIOD": "100y"})

check_opens(unpack("plain"))
check_opens(unpack("data_there") | {"DATA_THERE": "1"})

environment = unpack("first_start")
refused = subprocess.run([os.environ["PROGRAM"]], env=environment | {"FIRST_START": "1"}, timeout=60)
assert refused.returncode == 2, refused
check_opens(environment)
