#!/usr/bin/env python3
"""A run's limit of 100,000 files counts its own copies, and not those that others made of its files.
Everything has the longest names.

Run it in an empty folder, with the built server's path in PROGRAM and a free port in PORT.
"""
import os
import sys
import time

sys.dont_write_bytecode = True
sys.path.append(os.path.join(os.path.dirname(__file__), "..", "test"))
from keeper import call, in_parallel, longest, send, server, timed

MAX_FILES = 100_000
JOB = {"name": longest("job"), "platform": longest("linux"), "outputs": [longest(0)]}


def run(branch):
    return f"/branches/{longest(branch)}/runs/1"


def file(branch, name):
    return f"{run(branch)}/jobs/{JOB['name']}/{JOB['platform']}/attempts/1/files/{longest(name)}"


def upload(branch, name, status=201):
    return call("builder", "PUT", f"{file(branch, name)}?kind=package", f"{name}".encode(), status)


def copy(branch, name, source, status=201):
    return call("builder", "PUT", f"{file(branch, name)}/copy", {"from": source["label"]}, status)


with server(SWEEP_EVERY="36500d"):
    for branch in ("nightly", "stable", "tools"):
        call("builder", "PUT", run(branch), {"commit": "abc", "jobs": [JOB]}, 201)
    with timed("100,000 uploads"):
        sources = in_parallel(lambda name: upload("nightly", name), range(MAX_FILES))
    with timed("100,000 copies"):
        in_parallel(lambda name: copy("stable", name, sources[name]), range(MAX_FILES))

    tool = upload("tools", "extra")
    for branch in ("nightly", "stable"):
        for refused in (upload(branch, "extra", 507), copy(branch, "extra", tool, 507)):
            assert refused["error"] == "too_many_files"
        call("developer", "GET", file(branch, "extra"), status=404)
        upload(branch, 0, 200)
        copy(branch, 0, sources[0], 200)
    assert call("developer", "GET", f"{run('tools')}/dependents")["items"] == []

    call("manager", "PUT", f"/rules/{longest('nightly')}", {"keep_seconds": 1}, 201)
    time.sleep(1.1)
    with timed("sweep the sources"):
        assert call("manager", "POST", "/sweep") == {"expired": MAX_FILES}
    upload("nightly", "extra")

with server(SWEEP_EVERY="36500d"), timed("download the copies, after a restart"):
    downloads = in_parallel(
        lambda name: send("developer", "GET", file("stable", name)).read(), range(MAX_FILES)
    )
    assert downloads == [f"{name}".encode() for name in range(MAX_FILES)]
