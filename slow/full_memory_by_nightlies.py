#!/usr/bin/env python3
"""A server that nightlies have filled can still explain, sweep, pin and withdraw, in the same memory.

Run it in an empty folder, with the built server's path in PROGRAM and a free port in PORT.
"""
import contextlib
import itertools
import os
import sys

sys.dont_write_bytecode = True
sys.path.append(os.path.join(os.path.dirname(__file__), "..", "test"))
from keeper import Full, call, in_parallel, longest, make_due, server, sweep, timed
from runs import NIGHTLY_PARTS, Run


def small_server(data):
    return server(STET_MEMORY="200M", DATA=data)


def fill(build):
    """Returns the runs that were complete when a build got 507."""
    runs = []
    with timed("fill"), contextlib.suppress(Full):
        for number in itertools.count():
            runs.append(build(number, runs))
    print(f"{len(runs)} nightlies")
    return runs


def sweep_all_but_the_latest(branch, early):
    make_due(branch)
    assert early.why(early.parts[0])["status"] == "due"
    assert early.get("/artifacts")["items"][0]["status"] == "due"
    with timed("sweep"):
        sweep()
    early.download(early.parts[0], status=410)


def with_releases():
    pinned = []

    def build(number, _):
        nightly = Run("nightly", number, NIGHTLY_PARTS).declare().upload().finish()
        if number % 4 == 0:
            release = Run("release", number, NIGHTLY_PARTS).declare().pin().copy(nightly).finish()
            pinned.extend([release, nightly])
        return nightly

    def download(run):
        assert all(run.download(name) == name.encode() for name in run.parts)

    with small_server("releases"):
        sweep_all_but_the_latest("nightly", fill(build)[1])
        in_parallel(download, pinned)
        Run("nightly", 10_000, NIGHTLY_PARTS).declare().upload().finish()


def in_a_chain():
    def build(number, earlier):
        nightly = Run("nightly", number, NIGHTLY_PARTS).declare()
        return (nightly.copy(earlier[-1]) if earlier else nightly.upload()).finish()

    with small_server("chain"):
        first, *_, last = fill(build)
        with timed("pin"):
            last.pin()
        assert len(first.get("/dependents")["items"]) == 100
        with timed("withdraw"):
            first.withdraw()
        call("developer", "GET", "/branches/nightly/latest", status=404)

    with small_server("chain"):
        assert last.get("/pin")["blocked_by"] == [first.id]


def with_long_names():
    branch, parts = longest("nightly"), [longest(name) for name in NIGHTLY_PARTS]
    with small_server("long"):
        runs = fill(lambda number, _: Run(branch, number, parts).declare().upload().finish())
        sweep_all_but_the_latest(branch, runs[1])


for case in (with_releases, in_a_chain, with_long_names):
    if sys.argv[1:] in ([], [case.__name__]):
        case()
