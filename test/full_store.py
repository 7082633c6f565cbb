#!/usr/bin/env python3
"""Has many scientists vote on the built server, once reports have filled its memory."""
import shutil

from observatory import (
    HUNDRED, expect, fill_store, get, level, on_duty, open_ballot, serving, serving_new, vote,
)


def settings(folder, scientists, quorum, memory="80M"):
    return {"DATA": folder, "STET_MEMORY": memory} | on_duty(scientists, quorum)


def all_vote(names, ballot, in_favor=True):
    for name in names:
        status, _ = vote(name, ballot, in_favor=in_favor)
        assert status == 200, (status, tally(ballot))


def tally(ballot):
    shown = get(ballot)
    return shown["status"], shown["in_favor"], shown["against"]


# Filling a store is slow, so each case tops up a copy of this one.
with serving_new(**settings("full", HUNDRED, 60)):
    fill_store()

with serving(**settings(shutil.copytree("full", "sixty"), HUNDRED, 60)):
    warning = open_ballot(HUNDRED[0], "warning")
    fill_store()
    all_vote(HUNDRED[:5], warning, in_favor=False)
    all_vote(HUNDRED[5:65], warning)
    assert (level(), tally(warning)) == ("warning", ("carried", 60, 5))

# That outlasts a restart. A downgrade that begins while there's room doesn't get the reserve.
with serving(**settings("sixty", HUNDRED, 2, memory="160M")):
    assert (level(), tally(warning)) == ("warning", ("carried", 60, 5))
    normal = open_ballot(HUNDRED[0], "normal")
    all_vote(HUNDRED[:1], normal)

with serving(**settings("sixty", HUNDRED, 2)):
    fill_store()
    expect(507, vote(HUNDRED[1], normal))
    assert (level(), tally(normal)) == ("warning", ("pending", 1, 0))

with serving(**settings(shutil.copytree("full", "unanimous"), HUNDRED, 100)):
    warning = open_ballot(HUNDRED[0], "warning")
    fill_store()
    all_vote(HUNDRED, warning)
    assert (level(), tally(warning)) == ("warning", ("carried", 100, 0))

# A raise takes a vote at every size up to README.md's limits, and carries at the size where it grows
# the most. These are proposed in a full store, and read back from disk on the way.
LARGEST = [f"scientist{i}".ljust(96, "x") for i in range(128)]
with serving(**settings(shutil.copytree("full", "largest"), LARGEST, 65)):
    fill_store()
    advisory, watch, warning = [open_ballot(LARGEST[0], to) for to in ["advisory", "watch", "warning"]]
    for ballot in [advisory, watch, warning]:
        all_vote(LARGEST[:64], ballot)

with serving(**settings("largest", LARGEST, 65)):
    fill_store()
    all_vote(LARGEST[64:65], watch)
    assert (level(), tally(advisory)) == ("watch", ("superseded", 64, 0))
    all_vote(LARGEST[64:127], warning, in_favor=False)
    all_vote(LARGEST[127:], warning)
    assert (level(), tally(warning)) == ("warning", ("carried", 65, 63))
