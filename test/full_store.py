#!/usr/bin/env python3
"""Tries what may use the reserve and what may not, once reports have filled the server's memory.

src/reserve.stet explains the reserve.
"""
import shutil
import time

from observatory import (
    HUNDRED, LONGEST_TEXT, call, expect, file_unrest, from_now, get, level, on_duty, open_ballot,
    open_challenge, post_report, serving, serving_new, vote, vote_at_once,
)


def settings(folder, scientists, quorum, memory="80M"):
    return {"DATA": folder, "STET_MEMORY": memory} | on_duty(scientists, quorum)


def fill_store(unrest=False):
    """Files reports that predate no vote, until not even the shortest fits."""
    for description in [LONGEST_TEXT, "a"]:
        refused_in_a_row = 0
        for _ in range(50_000):
            status, _ = post_report(from_now(minutes=1), unrest, description)
            assert status in (201, 507), status
            refused_in_a_row = refused_in_a_row + 1 if status == 507 else 0
            if refused_in_a_row == 30:
                break
            if refused_in_a_row:
                time.sleep(0.01)  # A little memory may be freed after the first is refused.
        assert refused_in_a_row == 30


def all_vote(names, ballot, in_favor=True):
    for name in names:
        status, _ = vote(name, ballot, in_favor=in_favor)
        assert status == 200, (status, tally(ballot))


def tally(ballot):
    shown = get(ballot)
    return shown["status"], shown["in_favor"], shown["against"]


# The scientists can still raise the level after a flood of unrest.
with serving_new(**settings("flooded", HUNDRED, 3)):
    warning = open_ballot(HUNDRED[0], "warning", LONGEST_TEXT)
    all_vote(HUNDRED[:1], warning)
    fill_store(unrest=True)
    assert vote_at_once(HUNDRED[:3], open_ballot(HUNDRED[0], "watch", "Ash plume")) == [200] * 3
    assert level() == "watch"

    # So can a raise that has outlasted another.
    fill_store(unrest=True)
    assert vote_at_once(HUNDRED[1:3], warning) == [200] * 2
    assert level() == "warning"

# Filling a store is slow, so each case below tops up a copy of this one.
with serving_new(**settings("full", HUNDRED, 60)):
    fill_store()

# A downgrade and a challenge don't get the reserve, even if they began while there was room.
with serving(**settings(shutil.copytree("full", "refused"), ["ann", "bo", "cy"], 2, memory="160M")):
    all_vote(["ann", "bo"], open_ballot("ann", "advisory"))
    doubted, other = [file_unrest(from_now(hours=-2)) for _ in range(2)]
    normal, watch = open_ballot("ann", "normal"), open_ballot("ann", "watch")
    doubt = open_challenge("olga", [doubted])
    for motion in [normal, doubt]:
        all_vote(["ann"], motion)

# About once a second, each core frees a little memory, and a store that's only just full then has
# room for any change. So this has one core, and votes on a raise take it well into its reserve.
with serving(**settings("refused", ["ann", "bo", "cy"], 2), STET_CORES="1"):
    fill_store()
    all_vote(["ann"] * 2000, watch)

    expect(507, vote("bo", normal))
    assert (level(), tally(normal)) == ("advisory", ("pending", 1, 0))
    expect(507, call("ann", "/challenges", {"evidence": [other], "reason": "A cloud"}))
    expect(507, vote("bo", doubt))
    expect(507, call("olga", f"{doubt}/withdraw", {}))
    open_ballot("ann", "warning", "Ash plume")  # The reserve isn't used up.

# A raise carries with its 65th voter, and that outlasts a restart.
with serving(**settings(shutil.copytree("full", "sixty"), HUNDRED, 60)):
    warning = open_ballot(HUNDRED[0], "warning")
    fill_store()
    all_vote(HUNDRED[:5], warning, in_favor=False)
    all_vote(HUNDRED[5:65], warning)
    assert (level(), tally(warning)) == ("warning", ("carried", 60, 5))

with serving(**settings("sixty", HUNDRED, 2, memory="160M")):
    assert (level(), tally(warning)) == ("warning", ("carried", 60, 5))

with serving(**settings(shutil.copytree("full", "unanimous"), HUNDRED, 100)):
    warning = open_ballot(HUNDRED[0], "warning")
    fill_store()
    all_vote(HUNDRED, warning)
    assert (level(), tally(warning)) == ("warning", ("carried", 100, 0))

# A raise takes a vote at every size up to README.md's limits, and carries at the size where it grows
# the most. These are proposed in a full store, and read back from disk on the way.
LARGEST = [f"scientist{i}".ljust(96, "x") for i in range(128)]
with serving(**settings(shutil.copytree("full", "largest"), LARGEST, 65)):
    fill_store()
    advisory, watch, warning = [open_ballot(LARGEST[0], to) for to in ["advisory", "watch", "warning"]]
    for ballot in [advisory, watch, warning]:
        all_vote(LARGEST[:64], ballot)

with serving(**settings("largest", LARGEST, 65)):
    fill_store()
    all_vote(LARGEST[64:65], watch)
    assert (level(), tally(advisory)) == ("watch", ("superseded", 64, 0))
    all_vote(LARGEST[64:127], warning, in_favor=False)
    all_vote(LARGEST[127:], warning)
    assert (level(), tally(warning)) == ("warning", ("carried", 65, 63))
