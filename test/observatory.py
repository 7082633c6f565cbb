"""The observatory that the scripts run: its settings, its server and the requests that people send.

This has no #! line, so `stet test --scripts` doesn't run it as a script.
"""
import http.client
import json
import os
import subprocess
from concurrent.futures import ThreadPoolExecutor
from contextlib import contextmanager
from datetime import datetime, timedelta, timezone

HUNDRED = [f"scientist{i}" for i in range(100)]
LONGEST_TEXT = "\x01" * 4000  # JSON takes six bytes for each of these.


def token(name):
    return f"{name}-0123456789abcdef"


def on_duty(scientists, quorum):
    tokens = ",".join(f"{name}:{token(name)}" for name in scientists)
    return {"SCIENTIST_TOKENS": tokens, "QUORUM": str(quorum)}


def environment(changes):
    usual = {"OBSERVER_TOKENS": f"olga:{token('olga')}", "QUIET_PERIOD": "1h"}
    return os.environ | usual | on_duty(["ann", "bo", "cy"], quorum=2) | changes


def first_start(**changes):
    """Returns its exit code. Here and below, `changes` take the place of the usual settings."""
    settings = environment(changes | {"FIRST_START": "1"})
    return subprocess.run([os.environ["PROGRAM"]], env=settings, timeout=60).returncode


@contextmanager
def started(**changes):
    """Yields the server once it's serving or has exited, and kills it afterward."""
    settings = environment(changes)
    with subprocess.Popen([os.environ["PROGRAM"]], env=settings, stdout=subprocess.PIPE) as server:
        try:
            if not server.stdout.readline():
                server.wait(timeout=60)
            yield server
        finally:
            server.kill()


@contextmanager
def serving(**changes):
    with started(**changes) as server:
        assert server.returncode is None, "the server didn't start"
        yield server


def serving_new(**changes):
    assert first_start(**changes) == 0
    return serving(**changes)


def call(name, path, body=None):
    """Posts the body, or gets the path if there's none. Returns the status and the answer."""
    connection = http.client.HTTPConnection("127.0.0.1", int(os.environ["PORT"]), timeout=60)
    headers = {"authorization": f"Bearer {token(name)}", "content-type": "application/json"}
    method, text = ("GET", None) if body is None else ("POST", json.dumps(body))
    connection.request(method, path, text, headers)
    response = connection.getresponse()
    reply = response.status, json.load(response)
    connection.close()
    return reply


def expect(status, reply):
    """Returns the answer in what `call` returned, which has to have this status."""
    assert reply[0] == status, reply
    return reply[1]


def at_once(action, items):
    with ThreadPoolExecutor(16) as pool:
        return list(pool.map(action, items))


def get(path):
    return expect(200, call("olga", path))


def level():
    return get("/level")["level"]


def from_now(**amount):
    return datetime.now(timezone.utc) + timedelta(**amount)


def post_report(observed_at, unrest=True, description="Ash"):
    body = {"description": description, "unrest": unrest, "observed_at": observed_at.isoformat()}
    return call("olga", "/evidence", body)


def file_unrest(observed_at):
    """Returns the report's id."""
    return expect(201, post_report(observed_at))["id"]


def open_ballot(name, to, reason="Ash"):
    """Returns the ballot's path."""
    return "/ballots/" + expect(201, call(name, "/ballots", {"level": to, "reason": reason}))["id"]


def open_challenge(name, reports, reason="A cloud"):
    """Returns the challenge's path."""
    body = {"evidence": reports, "reason": reason}
    return "/challenges/" + expect(201, call(name, "/challenges", body))["id"]


def vote(name, motion, round=1, in_favor=True):
    """Votes on the ballot or the challenge that has this path."""
    return call(name, f"{motion}/votes", {"round": round, "in_favor": in_favor})


def vote_at_once(names, ballot, round=1):
    """Returns the statuses."""
    return at_once(lambda name: vote(name, ballot, round)[0], names)
