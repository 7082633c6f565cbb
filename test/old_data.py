#!/usr/bin/env python3
"""Runs the built server on a data folder that was saved before there was a FIRST_START.

In data/at_warning.tar.gz, Ann and Bo raised the level to warning. Ann then voted for normal, and
unrest was filed after her vote, which didn't reopen a ballot in that version.
"""
import http.client
import json
import os
import subprocess
import tarfile
from pathlib import Path

SAVED = Path(__file__).parent / "data" / "at_warning.tar.gz"
SETTINGS = {
    "OBSERVER_TOKENS": "olga:olga-example-token",
    "SCIENTIST_TOKENS": "ann:ann-example-token,bo:bo-example-token,cy:cy-example-token",
    "QUORUM": "2",
    "QUIET_PERIOD": "1h",
}


def call(path, body=None):
    connection = http.client.HTTPConnection("127.0.0.1", int(os.environ["PORT"]), timeout=60)
    headers = {"authorization": "Bearer olga-example-token", "content-type": "application/json"}
    connection.request("POST" if body else "GET", path, body and json.dumps(body), headers)
    answer = json.load(connection.getresponse())
    connection.close()
    return answer


def downgrade():
    [ballot] = call("/ballots/pending")["ballots"]
    return ballot["round"], ballot["in_favor"], ballot["reopened_by"]


def unpack(folder):
    with tarfile.open(SAVED) as archive:
        archive.extractall(folder)
    return os.environ | SETTINGS | {"DATA": folder}


def check_opens(environment):
    server = subprocess.Popen([os.environ["PROGRAM"]], env=environment, stdout=subprocess.PIPE)
    try:
        assert server.stdout.readline(), "the server didn't start"
        assert call("/level") == {"level": "warning", "since": "2027-01-06T07:15:57.196Z"}
        assert downgrade() == (1, 1, None)

        # This doesn't predate Ann's vote, so only the rule about unrest reopens the ballot.
        unrest = {"description": "Ash", "unrest": True, "observed_at": "2027-01-06T07:15:58Z"}
        report = call("/evidence", unrest)
        assert downgrade() == (2, 0, report["id"])
    finally:
        server.kill()
        server.wait()


check_opens(unpack("plain"))
check_opens(unpack("data_there") | {"DATA_THERE": "1"})

environment = unpack("first_start")
refused = subprocess.run([os.environ["PROGRAM"]], env=environment | {"FIRST_START": "1"}, timeout=60)
assert refused.returncode == 2, refused
check_opens(environment)
