#!/usr/bin/env python3
"""Starts the built server with bad settings, including the runtime's own, which no scene reads."""
import itertools
import shutil

from observatory import (
    expect, file_unrest, from_now, get, on_duty, open_ballot, open_challenge, serving, serving_new,
    started, vote,
)


def records():
    return [get(path) for path in ["/level", "/policy", "/evidence", "/ballots", "/challenges"]]


def start_without_cy(mistake):
    """Tries a start on a new copy of the data, and returns its exit code, or None if it served."""
    shutil.rmtree("copy", ignore_errors=True)
    shutil.copytree("original", "copy")
    with started(**{"DATA": "copy"} | on_duty(["ann", "bo"], quorum=2) | mistake) as server:
        return server.returncode


with serving_new(DATA="original"):
    doubt = open_challenge("cy", [file_unrest(from_now(hours=-2))])
    ballot = open_ballot("cy", "warning")
    for motion in [ballot, doubt]:
        expect(200, vote("cy", motion))
    before = records()

# With PORT=0 there's no port to reserve, and the server uses one core.
for mistake in [
    {"STET_CORES": "auto"},
    {"STET_CORES": "1.5"},
    {"STET_CORES": "auto", "PORT": "0"},
    {"HOST": "auto", "PORT": "0"},
]:
    assert start_without_cy(mistake) == 2, mistake
    with serving(DATA="copy"):
        assert records() == before, mistake
        assert expect(200, vote("ann", ballot))["status"] == "carried"

# These are the settings that `stet needs -v` lists, and then the runtime's.
NAMES = """
    BACKUP_MAX_LAG BACKUP_SENT DATA DATA_THERE FIRST_START HOST HOSTS OBSERVER_TOKENS PORT QUIET_PERIOD
    QUORUM SCIENTIST_TOKENS STET_AUDIT STET_BEHIND_PROXY STET_LINGER STET_TAKE_OVER STET_TAKE_OVER_COLD
    MORE_DATA STET_BACKGROUND_THREADS STET_CORES STET_MEMORY
""".split()
ODD_VALUES = ["auto", "1.5", "-1", "192.0.2.1"]  # No machine has that address.
WAYS_TO_LISTEN = [{}, {"PORT": "0"}, {"STET_TAKE_OVER": "1"}]

harmful = []
for way, name, value in itertools.product(WAYS_TO_LISTEN, NAMES, ODD_VALUES):
    mistake = way | {name: value}
    if start_without_cy(mistake) is not None:
        with serving(DATA="copy"):
            if records() != before:
                harmful.append(mistake)
assert not harmful, harmful
