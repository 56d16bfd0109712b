#!/usr/bin/env python3
"""Filling a pinned release takes seconds, however much its source was built from.

Run it in an empty folder, with the built server's path in PROGRAM and a free port in PORT.
"""
import os
import sys
import time

sys.dont_write_bytecode = True
sys.path.append(os.path.join(os.path.dirname(__file__), "..", "test"))
from keeper import make_due, server, set_rule, sweep, timed
from runs import NIGHTLY_PARTS, Run


def fill_releases(branch, source):
    for number, fill in enumerate([Run.copy, Run.take]):
        release = Run(branch, number, source.parts).declare().pin()
        began = time.monotonic()
        with timed(f"{branch}: {fill.__name__} {len(source.parts)} parts"):
            fill(release, source)
        assert time.monotonic() - began < 5
        release.unpin()


with server():
    with timed("1,000 nightlies, each with a log"):
        nightly = Run("nightly", 0, NIGHTLY_PARTS).declare().upload().finish()
        for number in range(1, 1_000):
            nightly = Run("nightly", number, NIGHTLY_PARTS).declare().copy(nightly).finish()
            nightly.upload_file("log", kind="log")
    fill_releases("first", nightly)

    # Now nearly every nightly has something that has expired, but no release needs that.
    make_due("nightly", sets=1_000)
    assert sweep() == {"expired": 999}

with server():
    fill_releases("second", nightly)

    parts = [f"part-{number}" for number in range(5_000)]
    original = Run("original", 1, parts).declare().upload()
    fill_releases("large", Run("stable", 1, parts).declare().copy(original))

    set_rule("nightly", sets=999, status=200)
    assert sweep() == {"expired": len(NIGHTLY_PARTS)}
    late = Run("late", 1).declare().pin()
    with timed("refuse a part, once the first nightly has expired"):
        refused = late.take_input(nightly.label(NIGHTLY_PARTS[0]), 409)
    assert refused["missing_count"] == len(NIGHTLY_PARTS)
