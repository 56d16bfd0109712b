#!/usr/bin/env python3
"""Withdrawals on large lineages, and what 50,000 of them cost a branch that they don't touch.

Run it in an empty folder, with the built server's path in PROGRAM and a free port in PORT.
"""
import os
import sys
import time

sys.dont_write_bytecode = True
sys.path.append(os.path.join(os.path.dirname(__file__), "..", "test"))
from keeper import call, in_parallel, longest, server, timed

RUNS = 50_000
PLAN = {"commit": "abc", "jobs": [{"name": "build", "platform": "linux", "outputs": ["app"]}]}
BAD, GOOD = longest("bad"), "good"


def run(branch, number):
    return f"/branches/{branch}/runs/{number}"


def build(branch, number):
    attempt = f"{run(branch, number)}/jobs/build/linux/attempts/1"
    call("builder", "PUT", run(branch, number), PLAN, 201)
    app = call("builder", "PUT", f"{attempt}/files/app?kind=package", b"app", 201)
    call("builder", "PUT", attempt, {"outcome": "passed"}, 201)
    return app["label"]


def take(branch, number, label, status=201):
    return call("builder", "POST", f"{run(branch, number)}/inputs", label, status)


def build_cycle(branch):
    """Each run from 1 on is built from the one before, and run 1 from the last. Run 0 is apart."""
    apps = in_parallel(lambda number: build(branch, number), range(RUNS + 1))
    in_parallel(lambda n: take(branch, n, apps[n - 1 or RUNS]), range(1, RUNS + 1))
    return apps


def withdraw(number):
    call("manager", "PUT", f"{run(BAD, number)}/withdrawal", {"reason": "x" * 1000}, 201)


def reinstate(number):
    call("manager", "DELETE", f"{run(BAD, number)}/withdrawal", status=204)


def latest(branch):
    reply = call("developer", "GET", f"/branches/{branch}/latest")
    return reply["run"]["number"], reply["skipped_sets"]


def blockers(reply):
    return [blocker["number"] for blocker in reply["blocked_by"]]


def time_good_branch(when, user):
    call("builder", "PUT", run("user", user), PLAN, 201)
    with timed(f"{when}: 2,000 times latest"):
        assert all(latest(GOOD) == (RUNS, 0) for _ in range(2_000))
    with timed(f"{when}: 2,000 inputs"):
        for label in good_apps[-2_000:]:
            take("user", user, label)
    with timed(f"{when}: sweep"):
        assert call("manager", "POST", "/sweep") == {"expired": 0}


with server(SWEEP_EVERY="36500d"):
    with timed(f"two cycles of {RUNS} runs"):
        bad_apps, good_apps = build_cycle(BAD), build_cycle(GOOD)
    call("manager", "PUT", "/rules/*", {"keep_seconds": 1, "keep_sets": RUNS + 1}, 201)
    time_good_branch("with no withdrawals", 1)

    last = run(BAD, RUNS)
    with timed("pin"):
        assert blockers(call("manager", "PUT", f"{last}/pin", {}, 201)) == []
    listed, cursor = [], ""
    with timed("all 50 pages of dependents"):
        while cursor is not None:
            page = call("developer", "GET", f"{run(BAD, 1)}/dependents?limit=1000&from={cursor}")
            listed += [item["run"]["number"] for item in page["items"]]
            cursor = page.get("next")
    assert listed == list(range(2, RUNS + 1))

    with timed("withdraw a run that blocks them all"):
        withdraw(1)
    with timed("latest"):
        assert latest(BAD) == (0, RUNS)
    for path in (last, f"{last}/set", f"{last}/pin"):
        with timed(f"GET RUN{path[len(last):]}"):
            assert blockers(call("developer", "GET", path)) == [1]
    with timed("refuse an input"):
        assert blockers(take("user", 1, bad_apps[-1], 409)) == [1]
    withdraw(2)
    with timed("reinstate one of two"):
        reinstate(1)
    assert latest(BAD) == (0, RUNS)
    with timed("reinstate the other"):
        reinstate(2)
    assert latest(BAD) == (RUNS, 0)

    with timed("withdraw each of them"):
        in_parallel(withdraw, range(RUNS, 0, -1))
    time_good_branch(f"with {RUNS} withdrawals", 2)
    with timed("pin a run that they all block"):
        assert blockers(call("manager", "PUT", f"{last}/pin", {})) == list(range(1, 101))

    call("manager", "DELETE", f"{last}/pin", status=204)
    call("manager", "PUT", f"/rules/{BAD}", {"keep_seconds": 1}, 201)
    with timed("sweep, keeping the blocked sets and the one before them"):
        assert call("manager", "POST", "/sweep") == {"expired": 0}

started = time.monotonic()
with server(SWEEP_EVERY="36500d"):
    print(f"restart: {time.monotonic() - started:.2f} s")
    assert latest(BAD) == (0, RUNS) and latest(GOOD) == (RUNS, 0)
