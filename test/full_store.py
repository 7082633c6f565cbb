#!/usr/bin/env python3
"""Tries what may use the reserve and what may not, once reports have filled the server's memory.

src/reserve.stet explains the reserve.
"""
import shutil
import time

from observatory import (
    HUNDRED, LONGEST_TEXT, call, expect, file_unrest, from_now, get, level, on_duty, open_ballot,
    open_challenge, report, serving, serving_new, vote, vote_at_once,
)


def settings(folder, scientists, quorum, memory="80M"):
    return {"DATA": folder, "STET_MEMORY": memory} | on_duty(scientists, quorum)


def fill_store(unrest=False):
    """Files reports that predate no vote, until not even the shortest fits."""
    for description in [LONGEST_TEXT, "a"]:
        refused_in_a_row = 0
        for _ in range(50_000):
            status, _ = report(from_now(minutes=1), unrest, description)
            assert status in (201, 507), status
            refused_in_a_row = refused_in_a_row + 1 if status == 507 else 0
            if refused_in_a_row == 30:
                break
            if refused_in_a_row:
                time.sleep(0.01)  # A little memory may be freed after the first is refused.
        assert refused_in_a_row == 30


def all_vote(names, ballot, in_favor=True):
    for name in names:
        status, _ = vote(name, ballot, in_favor=in_favor)
        assert status == 200, (status, tally(ballot))


def tally(ballot):
    shown = get(ballot)
    return shown["status"], shown["in_favor"], shown["against"]


# The scientists can still raise the level after a flood of unrest.
with serving_new(**settings("flooded", HUNDRED, 3)):
    warning = open_ballot(HUNDRED[0], "warning", LONGEST_TEXT)
    all_vote(HUNDRED[:1], warning)
    fill_store(unrest=True)
    assert vote_at_once(HUNDRED[:3], open_ballot(HUNDRED[0], "watch", "Ash plume")) == [200] * 3
    assert level() == "watch"

    # So can a raise that has outlasted another.
    fill_store(unrest=True)
    assert vote_at_once(HUNDRED[1:3], warning) == [200] * 2
    assert level() == "warning"

# The reserve is there for a raise, and not for a challenge.
with serving_new(**settings("refused", ["ann", "bo", "cy"], 2)):
    ids = [file_unrest(from_now()) for _ in range(2)]
    pending = open_challenge("olga", ids[:1])
    all_vote(["ann"], pending)

    for name, path, body, status in [
        ("ann", "/challenges", {"evidence": ids[1:], "reason": "A cloud"}, 507),
        ("bo", f"{pending}/votes", {"round": 1, "in_favor": True}, 507),
        ("olga", f"{pending}/withdraw", {}, 507),
        ("ann", "/ballots", {"level": "warning", "reason": "Ash plume"}, 201),
    ]:
        fill_store()
        expect(status, call(name, path, body))

# Filling a store is slow, so each case of a raise with many voters tops up a copy of this one.
with serving_new(**settings("full", HUNDRED, 60)):
    fill_store()

with serving(**settings(shutil.copytree("full", "sixty"), HUNDRED, 60)):
    warning = open_ballot(HUNDRED[0], "warning")
    fill_store()
    all_vote(HUNDRED[:5], warning, in_favor=False)
    all_vote(HUNDRED[5:65], warning)
    assert (level(), tally(warning)) == ("warning", ("carried", 60, 5))

# That outlasts a restart. A downgrade that begins while there's room doesn't get the reserve.
with serving(**settings("sixty", HUNDRED, 2, memory="160M")):
    assert (level(), tally(warning)) == ("warning", ("carried", 60, 5))
    normal = open_ballot(HUNDRED[0], "normal")
    all_vote(HUNDRED[:1], normal)

with serving(**settings("sixty", HUNDRED, 2)):
    fill_store()
    expect(507, vote(HUNDRED[1], normal))
    assert (level(), tally(normal)) == ("warning", ("pending", 1, 0))

with serving(**settings(shutil.copytree("full", "unanimous"), HUNDRED, 100)):
    warning = open_ballot(HUNDRED[0], "warning")
    fill_store()
    all_vote(HUNDRED, warning)
    assert (level(), tally(warning)) == ("warning", ("carried", 100, 0))

# A raise takes a vote at every size up to README.md's limits, and carries at the size where it grows
# the most. These are proposed in a full store, and read back from disk on the way.
LARGEST = [f"scientist{i}".ljust(96, "x") for i in range(128)]
with serving(**settings(shutil.copytree("full", "largest"), LARGEST, 65)):
    fill_store()
    advisory, watch, warning = [open_ballot(LARGEST[0], to) for to in ["advisory", "watch", "warning"]]
    for ballot in [advisory, watch, warning]:
        all_vote(LARGEST[:64], ballot)

with serving(**settings("largest", LARGEST, 65)):
    fill_store()
    all_vote(LARGEST[64:65], watch)
    assert (level(), tally(advisory)) == ("watch", ("superseded", 64, 0))
    all_vote(LARGEST[64:127], warning, in_favor=False)
    all_vote(LARGEST[127:], warning)
    assert (level(), tally(warning)) == ("warning", ("carried", 65, 63))
