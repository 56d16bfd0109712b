#!/usr/bin/env python3
"""A server that nightlies have filled can still explain, sweep, pin and withdraw, in the same memory.

Run it in an empty folder, with the built server's path in PROGRAM and a free port in PORT.
"""
import contextlib
import itertools
import os
import sys
import time

sys.dont_write_bytecode = True
sys.path.append(os.path.join(os.path.dirname(__file__), "..", "test"))
from keeper import call, in_parallel, longest, send, server, timed
from nightlies import PARTS, Full, Run


def small_server(data):
    return server(SWEEP_EVERY="36500d", STET_MEMORY="200M", DATA=data)


def fill(build):
    """Returns the runs that were complete when a build got 507."""
    runs = []
    with timed("fill"), contextlib.suppress(Full):
        for number in itertools.count():
            runs.append(build(number, runs))
    print(f"{len(runs)} nightlies")
    return runs


def sweep_all_but_the_latest(branch, early):
    call("manager", "PUT", f"/rules/{branch}", {"keep_seconds": 1}, 201)
    time.sleep(2)
    file = early.file(early.parts[0])
    assert call("developer", "GET", f"{file}/why")["status"] == "due"
    assert call("developer", "GET", f"{early.path}/artifacts")["items"][0]["status"] == "due"
    with timed("sweep"):
        call("manager", "POST", "/sweep")
    call("developer", "GET", file, status=410)


def with_releases():
    pinned = []

    def build(number, _):
        nightly = Run("nightly", number).declare().upload().finish()
        if number % 4 == 0:
            pinned.extend([Run("release", number).declare().pin().copy(nightly).finish(), nightly])
        return nightly

    def download(run):
        assert all(send("developer", "GET", run.file(name)).read() == name.encode() for name in PARTS)

    with small_server("releases"):
        sweep_all_but_the_latest("nightly", fill(build)[1])
        in_parallel(download, pinned)
        Run("nightly", 10_000).declare().upload().finish()


def in_a_chain():
    def build(number, earlier):
        nightly = Run("nightly", number).declare()
        return (nightly.copy(earlier[-1]) if earlier else nightly.upload()).finish()

    with small_server("chain"):
        first, *_, last = fill(build)
        with timed("pin"):
            last.pin()
        assert len(call("developer", "GET", f"{first.path}/dependents")["items"]) == 100
        with timed("withdraw"):
            call("manager", "PUT", f"{first.path}/withdrawal", {"reason": "bad"}, 201)
        call("developer", "GET", "/branches/nightly/latest", status=404)

    with small_server("chain"):
        assert call("developer", "GET", f"{last.path}/pin")["blocked_by"] == [first.id]


def with_long_names():
    branch, parts = longest("nightly"), [longest(name) for name in PARTS]
    with small_server("long"):
        runs = fill(lambda number, _: Run(branch, number, parts).declare().upload().finish())
        sweep_all_but_the_latest(branch, runs[1])


for case in (with_releases, in_a_chain, with_long_names):
    if sys.argv[1:] in ([], [case.__name__]):
        case()
