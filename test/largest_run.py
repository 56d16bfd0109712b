#!/usr/bin/env python3
"""The largest plan, with the longest names, is built, pinned, explained and swept."""
import sys

sys.dont_write_bytecode = True
from keeper import call, in_parallel, longest, make_due, server, set_rule, sweep, timed
from runs import Run

# These are all one run, and each stands for one of its jobs.
outputs = [longest(i) for i in range(5)]
jobs = [Run.with_longest_names("main", 2**63 - 1, outputs, platform=i, attempt=1000) for i in range(1000)]
run = jobs[0]


def build(job):
    for name in outputs:
        job.upload_file(name)
    job.finish()


with server():
    with timed("declare"):
        call("builder", "PUT", run.path, {"commit": longest("abc"), "jobs": [each.job for each in jobs]}, 201)
    with timed("build"):
        in_parallel(build, jobs)
    with timed("latest"):
        assert len(call("developer", "GET", f"/branches/{longest('main')}/latest")["artifacts"]) == 5000

    make_due("*")
    with timed("explain"):
        page = run.get("/artifacts?limit=1000")
        assert page["items"] and all(item["status"] == "kept" for item in page["items"])
    with timed("sweep while it's the latest"):
        assert sweep() == {"expired": 0}
    with timed("pin"):
        run.pin()

    set_rule("*", sets=0, status=200)
    assert sweep() == {"expired": 0}
    run.unpin()
    with timed("sweep"):
        assert sweep() == {"expired": 5000}
