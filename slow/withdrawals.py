#!/usr/bin/env python3
"""Withdrawals on large lineages, and what 50,000 of them cost a branch that they don't touch.

Run it in an empty folder, with the built server's path in PROGRAM and a free port in PORT.
"""
import os
import sys
import time

sys.dont_write_bytecode = True
sys.path.append(os.path.join(os.path.dirname(__file__), "..", "test"))
from keeper import call, in_parallel, longest, server, set_rule, sweep, timed
from runs import Run

RUNS = 50_000
BAD, GOOD = longest("bad"), "good"
REASON = "x" * 1000


def build_cycle(branch):
    """Each run from 1 on is built from the one before, and run 1 from the last. Run 0 is apart."""
    runs = in_parallel(lambda number: Run(branch, number).declare().upload().finish(), range(RUNS + 1))
    in_parallel(lambda number: runs[number].take(runs[number - 1 or RUNS]), range(1, RUNS + 1))
    return runs


def latest(branch):
    reply = call("developer", "GET", f"/branches/{branch}/latest")
    return reply["run"]["number"], reply["skipped_sets"]


def blockers(reply):
    return [blocker["number"] for blocker in reply["blocked_by"]]


def time_good_branch(when, user):
    user.declare()
    with timed(f"{when}: 2,000 times latest"):
        assert all(latest(GOOD) == (RUNS, 0) for _ in range(2_000))
    with timed(f"{when}: 2,000 inputs"):
        for run in good[-2_000:]:
            user.take(run)
    with timed(f"{when}: sweep"):
        assert sweep() == {"expired": 0}


with server():
    with timed(f"two cycles of {RUNS} runs"):
        bad, good = build_cycle(BAD), build_cycle(GOOD)
    set_rule("*", sets=RUNS + 1)
    time_good_branch("with no withdrawals", Run("user", 1))

    last = bad[RUNS]
    with timed("pin"):
        assert blockers(last.put_pin()) == []
    listed, cursor = [], ""
    with timed("all 50 pages of dependents"):
        while cursor is not None:
            page = bad[1].get(f"/dependents?limit=1000&from={cursor}")
            listed += [item["run"]["number"] for item in page["items"]]
            cursor = page.get("next")
    assert listed == list(range(2, RUNS + 1))

    with timed("withdraw a run that blocks them all"):
        bad[1].withdraw(REASON)
    with timed("latest"):
        assert latest(BAD) == (0, RUNS)
    for part in ("", "/set", "/pin"):
        with timed(f"GET RUN{part}"):
            assert blockers(last.get(part)) == [1]
    with timed("refuse an input"):
        assert blockers(Run("user", 1).take_input(last.label("app"), 409)) == [1]
    bad[2].withdraw(REASON)
    with timed("reinstate one of two"):
        bad[1].reinstate()
    assert latest(BAD) == (0, RUNS)
    with timed("reinstate the other"):
        bad[2].reinstate()
    assert latest(BAD) == (RUNS, 0)

    with timed("withdraw each of them"):
        in_parallel(lambda run: run.withdraw(REASON), reversed(bad[1:]))
    time_good_branch(f"with {RUNS} withdrawals", Run("user", 2))
    with timed("pin a run that they all block"):
        assert blockers(last.put_pin(status=200)) == list(range(1, 101))

    last.unpin()
    set_rule(BAD)
    with timed("sweep, keeping the blocked sets and the one before them"):
        assert sweep() == {"expired": 0}

started = time.monotonic()
with server():
    print(f"restart: {time.monotonic() - started:.2f} s")
    assert latest(BAD) == (0, RUNS) and latest(GOOD) == (RUNS, 0)
