#!/usr/bin/env python3
"""Two pinned releases, each built from all 100,000 files of a run, with the longest names.

Run it in an empty folder, with the built server's path in PROGRAM and a free port in PORT.
"""
import os
import sys

sys.dont_write_bytecode = True
sys.path.append(os.path.join(os.path.dirname(__file__), "..", "test"))
from keeper import call, in_parallel, longest, server, timed

JOB = {"name": longest("job"), "platform": longest("linux"), "outputs": [longest(0)]}


def declare(branch, number):
    run = f"/branches/{longest(branch)}/runs/{number}"
    call("builder", "PUT", run, {"commit": "abc", "jobs": [JOB]}, 201)
    return run


def upload(run, name):
    attempt = f"{run}/jobs/{JOB['name']}/{JOB['platform']}/attempts/1"
    return call("builder", "PUT", f"{attempt}/files/{longest(name)}?kind=package", b"", 201)


def build_release(number):
    source, release = declare("main", number), declare("release", number)
    call("manager", "PUT", f"{release}/pin", {}, 201)

    def add_input(name):
        call("builder", "POST", f"{release}/inputs", upload(source, name)["label"], 201)

    in_parallel(add_input, range(100_000))
    return release


with server(SWEEP_EVERY="36500d"):
    with timed("200,000 inputs"):
        releases = in_parallel(build_release, [1, 2])
    unrelated = upload(declare("fix", 1), "app")
    with timed("explain"):
        assert call("developer", "GET", unrelated["url"] + "/why")["status"] == "kept"
