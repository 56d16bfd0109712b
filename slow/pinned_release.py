#!/usr/bin/env python3
"""Filling a pinned release takes seconds, however much its source was built from.

Run it in an empty folder, with the built server's path in PROGRAM and a free port in PORT.
"""
import os
import sys
import time

sys.dont_write_bytecode = True
sys.path.append(os.path.join(os.path.dirname(__file__), "..", "test"))
from keeper import call, server, timed
from nightlies import PARTS, Run


def fill_releases(branch, source):
    for number, fill in enumerate([Run.copy, Run.take]):
        release = Run(branch, number, source.parts).declare().pin()
        began = time.monotonic()
        with timed(f"{branch}: {fill.__name__} {len(source.parts)} parts"):
            fill(release, source)
        assert time.monotonic() - began < 5
        call("manager", "DELETE", f"{release.path}/pin", status=204)


with server(SWEEP_EVERY="36500d"):
    with timed("1,000 nightlies, each with a log"):
        nightly = Run("nightly", 0).declare().upload().finish()
        for number in range(1, 1_000):
            nightly = Run("nightly", number).declare().copy(nightly).finish()
            call("builder", "PUT", f"{nightly.file('log')}?kind=log", b"log", 201)
    fill_releases("first", nightly)

    # Now nearly every nightly has something that has expired, but no release needs that.
    call("manager", "PUT", "/rules/nightly", {"keep_seconds": 1, "keep_sets": 1_000}, 201)
    time.sleep(1.1)
    assert call("manager", "POST", "/sweep") == {"expired": 999}

with server(SWEEP_EVERY="36500d"):
    fill_releases("second", nightly)

    parts = [f"part-{number}" for number in range(5_000)]
    original = Run("original", 1, parts).declare().upload()
    fill_releases("large", Run("stable", 1, parts).declare().copy(original))

    call("manager", "PUT", "/rules/nightly", {"keep_seconds": 1, "keep_sets": 999})
    assert call("manager", "POST", "/sweep") == {"expired": len(PARTS)}
    late = Run("late", 1).declare().pin()
    with timed("refuse a part, once the first nightly has expired"):
        refused = call("builder", "POST", f"{late.path}/inputs", nightly.label(PARTS[0]), 409)
    assert refused["missing_count"] == len(PARTS)
