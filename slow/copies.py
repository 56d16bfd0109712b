#!/usr/bin/env python3
"""A run's limit of 100,000 files counts its own copies, and not those that others made of its files.
Everything has the longest names.

Run it in an empty folder, with the built server's path in PROGRAM and a free port in PORT.
"""
import os
import sys

sys.dont_write_bytecode = True
sys.path.append(os.path.join(os.path.dirname(__file__), "..", "test"))
from keeper import in_parallel, longest, make_due, server, sweep, timed
from runs import Run

nightly, stable, tools = (Run.with_longest_names(branch, 1) for branch in ("nightly", "stable", "tools"))
names, extra = [longest(number) for number in range(100_000)], longest("extra")

with server():
    for run in (nightly, stable, tools):
        run.declare()
    with timed("100,000 uploads"):
        in_parallel(nightly.upload_file, names)
    with timed("100,000 copies"):
        in_parallel(lambda name: stable.copy_file(name, nightly.label(name)), names)

    tools.upload_file(extra)
    for run in (nightly, stable):
        for refused in (run.upload_file(extra, status=507), run.copy_file(extra, tools.label(extra), 507)):
            assert refused["error"] == "too_many_files"
        run.download(extra, status=404)
        run.upload_file(names[0], status=200)
        run.copy_file(names[0], nightly.label(names[0]), 200)
    assert tools.get("/dependents")["items"] == []

    make_due(nightly.id["branch"])
    with timed("sweep the sources"):
        assert sweep() == {"expired": len(names)}
    nightly.upload_file(extra)

with server(), timed("download the copies, after a restart"):
    assert in_parallel(stable.download, names) == [name.encode() for name in names]
