"""Starts the built server and calls it, for the scripts here and in slow/."""
import contextlib
import http.client
import json
import os
import subprocess
import threading
import time
from concurrent.futures import ThreadPoolExecutor

TOKENS = {role: f"{role}-token-0123456789" for role in ("developer", "builder", "manager")}
connections = threading.local()


class Full(Exception):
    """A request got 507, where it should have got something else."""


@contextlib.contextmanager
def server(**settings):
    """Runs the server in the current folder, and kills it afterward, as a crash would.

    No sweep runs by itself unless `SWEEP_EVERY` is passed. An empty one leaves the server's default.
    """
    tokens = {f"{role.upper()}_TOKENS": f"{role}:{token}" for role, token in TOKENS.items()}
    with open("server.log", "a") as log:
        process = subprocess.Popen(
            [os.environ["PROGRAM"]],
            env={**os.environ, **tokens, "SWEEP_EVERY": "36500d", **settings},
            stdout=subprocess.PIPE,
            stderr=log,
        )
    try:
        assert process.stdout.readline(), open("server.log").read()
        vars(connections).clear()
        yield process
    finally:
        process.kill()
        process.wait()


def send(role, method, path, body=None, headers={}):
    if not hasattr(connections, "open"):
        port = int(os.environ["PORT"])
        connections.open = http.client.HTTPConnection("127.0.0.1", port, timeout=600)
    headers = {"authorization": f"Bearer {TOKENS[role]}", **headers}
    if isinstance(body, dict):
        body, headers["content-type"] = json.dumps(body).encode(), "application/json"
    connections.open.request(method, path, body, headers)
    return connections.open.getresponse()


def call(role, method, path, body=None, status=200, headers={}):
    reply = send(role, method, path, body, headers)
    text = reply.read()
    if reply.status == 507 != status:
        raise Full(method, path[:200], text[:300])
    assert reply.status == status, (method, path[:200], reply.status, text[:300])
    return json.loads(text) if text else None


def set_rule(pattern, seconds=1, sets=1, status=201):
    call("manager", "PUT", f"/rules/{pattern}", {"keep_seconds": seconds, "keep_sets": sets}, status)


def make_due(pattern, sets=1, status=201):
    """Gives these branches a rule of one second, and waits until that has passed."""
    set_rule(pattern, 1, sets, status)
    time.sleep(1.1)


def sweep():
    return call("manager", "POST", "/sweep")


def longest(suffix):
    """The longest name that's allowed."""
    return str(suffix).rjust(255, "x")


def in_parallel(work, items):
    with ThreadPoolExecutor(16) as pool:
        return list(pool.map(work, items))


@contextlib.contextmanager
def timed(what):
    start = time.monotonic()
    yield
    print(f"{what}: {time.monotonic() - start:.2f} s", flush=True)
