#!/usr/bin/env python3
"""Runs the built server on data folders that earlier versions saved.

data/at_warning.tar.gz is from before there was a FIRST_START. Ann and Bo raised the level to
warning. Ann then voted for normal, and unrest was filed after her vote, which didn't reopen a ballot
in that version.

data/three_reports.tar.gz is from before there were challenges. Olga filed A, B and C, unrest at
09:30, 10:00 and 09:45 on 2027-01-05, and a ballot for normal is pending.

data/superseded_raise.tar.gz is from before a raise could outlast another ballot. Cy proposed warning
and voted for it, and it was superseded when Ann and Bo carried advisory.

data/split_votes.tar.gz is from before a motion had a second version. Late evidence reopened a ballot
for warning and a challenge. On each, Cy then voted against, and Ann in favor.
"""
import tarfile
from datetime import datetime
from pathlib import Path

from observatory import call, expect, file_unrest, first_start, get, serving, vote

SAVED = Path(__file__).parent / "data"


def unpack(saved, folder):
    with tarfile.open(SAVED / f"{saved}.tar.gz") as archive:
        archive.extractall(folder)
    return folder


def pending_ballot(*fields):
    [ballot] = get("/ballots/pending")["ballots"]
    return tuple(ballot[field] for field in fields)


def check_at_warning():
    assert get("/level") == {"level": "warning", "since": "2027-01-06T07:15:57.196Z"}
    assert pending_ballot("round", "in_favor", "reopened_by") == (1, 1, None)

    # This doesn't predate Ann's vote, so only the rule about unrest reopens the ballot.
    unrest = file_unrest(datetime.fromisoformat("2027-01-06T07:15:58+00:00"))
    assert pending_ballot("round", "in_favor", "reopened_by") == (2, 0, unrest)


with serving(DATA=unpack("at_warning", "plain")):
    check_at_warning()

with serving(DATA=unpack("at_warning", "data_there"), DATA_THERE="1"):
    check_at_warning()

assert first_start(DATA=unpack("at_warning", "first_start")) == 2
with serving(DATA="first_start"):
    check_at_warning()

# The saved reports have to be in the quiet period whenever this runs.
with serving(DATA=unpack("three_reports", "reports"), QUIET_PERIOD="100y"):
    c, b, a = get("/evidence")["evidence"]
    assert all(report["challenged_by"] is report["dismissed_by"] is None for report in [a, b, c])
    assert pending_ballot("blocked_by", "blocked_until") == (b["id"], "2126-12-12T10:00:00.000Z")

    doubt = expect(201, call("olga", "/challenges", {"evidence": [b["id"]], "reason": "A cloud"}))
    for name in ["ann", "bo"]:
        expect(200, vote(name, f"/challenges/{doubt['id']}"))
    assert get("/evidence")["evidence"] == [c, b | {"dismissed_by": doubt["id"]}, a]
    assert pending_ballot("blocked_by", "blocked_until") == (c["id"], "2126-12-12T09:45:00.000Z")

with serving(DATA=unpack("superseded_raise", "superseded")):
    warning, advisory = get("/ballots")["ballots"]
    assert (warning["status"], advisory["status"]) == ("superseded", "carried")
    assert expect(409, vote("bo", f"/ballots/{warning['id']}"))["error"] == "decided"

    again = expect(201, call("bo", "/ballots", {"level": "warning", "reason": "Ash plume"}))
    assert (again["status"], again["from_level"], again["votes"]) == ("pending", "advisory", [])
    assert get("/ballots")["ballots"] == [again, warning, advisory]

with serving(DATA=unpack("split_votes", "split")):
    late, _ = get("/evidence")["evidence"]
    for kind in ["ballots", "challenges"]:
        [motion] = get(f"/{kind}/pending")[kind]
        assert (motion["round"], motion["reopened_by"]) == (2, late["id"])
        votes = [(cast["scientist"], cast["in_favor"]) for cast in motion["votes"]]
        assert votes == [("cy", False), ("ann", True)]
        assert expect(200, vote("bo", f"/{kind}/{motion['id']}", round=2))["status"] == "carried"
