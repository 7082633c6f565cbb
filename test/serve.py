#!/usr/bin/env python3
"""Runs the built server: the largest inputs, many callers at once, and a kill."""
from observatory import (
    HUNDRED, LONGEST_TEXT, at_once, expect, from_now, get, level, on_duty, open_ballot, post_report,
    serving, serving_new, vote, vote_at_once,
)

QUORUM = 60
REPORTS = 2000
SETTINGS = on_duty(HUNDRED, QUORUM) | {"QUIET_PERIOD": "72h"}


def every_row(path, field):
    rows, cursor = [], ""
    while cursor is not None:
        page = get(f"{path}?limit=200&from={cursor}")
        rows += page[field]
        cursor = page["next"]
    return rows


def open_longest_ballot(to):
    return open_ballot(HUNDRED[0], to, LONGEST_TEXT)


def file_longest_unrest(hours_ago):
    expect(201, post_report(from_now(hours=-hours_ago), description=LONGEST_TEXT))


with serving_new(DATA="side_by_side", **SETTINGS):
    # Each raise is one vote short, and keeps every vote while the lower ones carry.
    raises = {to: open_longest_ballot(to) for to in ["advisory", "watch", "warning"]}
    for ballot in raises.values():
        assert set(vote_at_once(HUNDRED[1:QUORUM], ballot)) == {200}
    for to, ballot in raises.items():
        expect(200, vote(HUNDRED[0], ballot))
        assert level() == to

with serving_new(**SETTINGS):
    # Exactly a quorum of the votes get in before the raise is decided.
    statuses = vote_at_once(HUNDRED, open_longest_ballot("warning"))
    assert sorted(statuses) == [200] * QUORUM + [409] * (len(HUNDRED) - QUORUM), statuses

    # A flood of late reports reopens a downgrade once, and blocks it.
    downgrade = open_longest_ballot("normal")
    expect(200, vote(HUNDRED[0], downgrade))
    at_once(file_longest_unrest, range(1, REPORTS + 1))
    assert set(vote_at_once(HUNDRED, downgrade, round=2)) == {200}

# That server was killed, and has lost nothing.
with serving(**SETTINGS) as server:
    ballot = get(downgrade)
    assert (ballot["status"], ballot["in_favor"]) == ("pending", len(HUNDRED)), ballot
    assert level() == "warning"
    assert len(every_row("/ballots", "ballots")) == 2
    assert len(every_row(f"{downgrade}/votes", "votes")) == 1 + len(HUNDRED)
    assert [row["description"] for row in every_row("/evidence", "evidence")] == [LONGEST_TEXT] * REPORTS

    server.terminate()
    assert server.wait(timeout=30) == 0, "the server didn't stop cleanly"
