#!/usr/bin/env python3
"""With no memory left for builds, sweeps go on, so a manager can still say what they must spare.
A withdrawal works then too, with all that it blocks, and so does a restart.
"""
import sys
import time

sys.dont_write_bytecode = True
from keeper import call, in_parallel, longest, send, server

USERS = longest("users")


def plan(outputs):
    return {"commit": "abc", "jobs": [{"name": "build", "platform": "linux", "outputs": outputs}]}


def app(branch):
    return f"/branches/{branch}/runs/1/jobs/build/linux/attempts/1/files/app"


def pass_from_base(number):
    run = f"/branches/{USERS}/runs/{number}"
    attempt = f"{run}/jobs/build/linux/attempts/1"
    call("builder", "PUT", run, plan(["app"]), 201)
    call("builder", "POST", f"{run}/inputs", base["label"], 201)
    call("builder", "PUT", f"{attempt}/files/app?kind=package", b"", 201)
    call("builder", "PUT", attempt, {"outcome": "passed"}, 201)


def fill_memory():
    large = plan([str(i).rjust(255, "x") for i in range(200)])
    for number in range(10_000):
        reply = send("builder", "PUT", f"/branches/filler/runs/{number}", large)
        reply.read()
        if reply.status not in (200, 201):
            break
    assert reply.status == 507, reply.status


with server(SWEEP_EVERY="36500d", STET_MEMORY="200M"):
    for branch in ("pinned", "ruled", "unwanted"):
        call("builder", "PUT", f"/branches/{branch}/runs/1", plan(["app"]), 201)
        call("builder", "PUT", f"{app(branch)}?kind=package", b"contents", 201)
    call("builder", "PUT", "/branches/base/runs/1", plan(["app"]), 201)
    base = call("builder", "PUT", f"{app('base')}?kind=package", b"contents", 201)
    in_parallel(pass_from_base, range(1_000))
    for branch in ("base", USERS):
        call("manager", "PUT", f"/rules/{branch}", {"keep_seconds": 86_400}, 201)
    call("manager", "PUT", "/rules/*", {"keep_seconds": 1}, 201)
    time.sleep(1.1)

    fill_memory()
    call("manager", "PUT", "/branches/pinned/runs/1/pin", {"note": "x" * 1000}, 201)
    call("manager", "PUT", "/rules/ruled", {"keep_seconds": 86_400}, 201)
    assert call("manager", "POST", "/sweep") == {"expired": 1}
    for branch in ("pinned", "ruled"):
        assert send("developer", "GET", app(branch)).read() == b"contents"
    call("developer", "GET", app("unwanted"), status=410)

    fill_memory()
    call("manager", "PUT", "/branches/base/runs/1/withdrawal", {"reason": "x" * 1000}, 201)
    call("developer", "GET", f"/branches/{USERS}/latest", status=404)

with server(SWEEP_EVERY="36500d", STET_MEMORY="200M"):
    fill_memory()
    call("developer", "GET", f"/branches/{USERS}/latest", status=404)
    call("manager", "DELETE", "/branches/base/runs/1/withdrawal", status=204)
    assert call("developer", "GET", f"/branches/{USERS}/latest")["run"]["number"] == 999
