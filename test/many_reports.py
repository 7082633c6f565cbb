#!/usr/bin/env python3
"""Files 20,000 reports on the built server, and has them all dismissed.

For the worst case, in which one report reopens 20,000 challenges, set CHALLENGE_SIZE=1.
"""
import os
import time
from datetime import timedelta

from observatory import (
    LONGEST_TEXT, at_once, expect, file_unrest, from_now, get, open_challenge, serving_new, vote,
)

REPORTS = 20_000
CHALLENGE_SIZE = int(os.environ.get("CHALLENGE_SIZE", 200))


def blocked_by():
    return get("/policy")["downgrades_blocked_by"]


def statuses_after_votes(name, challenges, round):
    return set(at_once(lambda path: expect(200, vote(name, path, round))["status"], challenges))


now = from_now()

with serving_new(QUIET_PERIOD="72h"):
    # A sensor whose clock is stuck files every report with the same time.
    genuine = file_unrest(now - timedelta(hours=1))
    ids = sorted(at_once(file_unrest, [now] * REPORTS))
    assert blocked_by() == ids[-1]

    groups = [ids[at : at + CHALLENGE_SIZE] for at in range(0, REPORTS, CHALLENGE_SIZE)]
    challenges = at_once(lambda group: open_challenge("olga", group, LONGEST_TEXT), groups)
    assert statuses_after_votes("ann", challenges, round=1) == {"pending"}

    began = time.monotonic()
    file_unrest(now - timedelta(hours=2))
    print(f"reopening {len(challenges)} challenges took {time.monotonic() - began:.3f} s")

    assert statuses_after_votes("ann", challenges, round=2) == {"pending"}
    assert statuses_after_votes("bo", challenges, round=2) == {"carried"}
    assert blocked_by() == genuine
