#!/usr/bin/env python3
"""Two pinned releases, each built from all 100,000 files of a run, with the longest names.
Each route or job that follows inputs still has to give the right answer.

Run it in an empty folder, with the built server's path in PROGRAM and a free port in PORT.
"""
import os
import sys
import time

sys.dont_write_bytecode = True
sys.path.append(os.path.join(os.path.dirname(__file__), "..", "test"))
from keeper import call, in_parallel, longest, server, timed

JOB = {"name": longest("job"), "platform": longest("linux"), "outputs": [longest(0)]}


def declare(branch, number):
    run = f"/branches/{longest(branch)}/runs/{number}"
    call("builder", "PUT", run, {"commit": "abc", "jobs": [JOB]}, 201)
    return run


def declare_pinned(branch, number):
    run = declare(branch, number)
    call("manager", "PUT", f"{run}/pin", {}, 201)
    return run


def file(run, name):
    return f"{run}/jobs/{JOB['name']}/{JOB['platform']}/attempts/1/files/{longest(name)}"


def upload(run, name):
    return call("builder", "PUT", f"{file(run, name)}?kind=package", b"", 201)


def build_release(number):
    source, release = declare("main", number), declare_pinned("release", number)

    def add_input(name):
        call("builder", "POST", f"{release}/inputs", upload(source, name)["label"], 201)

    in_parallel(add_input, range(100_000))
    return release


with server(SWEEP_EVERY="36500d"):
    with timed("200,000 inputs"):
        releases = in_parallel(build_release, [1, 2])

    # From here on, they're kept only by way of a run that was built from both releases.
    bundle = declare("bundle", 1)
    for release in releases:
        call("builder", "POST", f"{bundle}/inputs", upload(release, "app")["label"], 201)
        call("manager", "DELETE", f"{release}/pin", status=204)
    with timed("pin"):
        assert call("manager", "PUT", f"{bundle}/pin", {}, 201)["missing_count"] == 0
    with timed("read the pin"):
        assert call("developer", "GET", f"{bundle}/pin")["missing_count"] == 0

    bundled, installer = upload(bundle, "app")["label"], declare_pinned("installer", 1)
    with timed("a pinned run takes the bundle"):
        call("builder", "POST", f"{installer}/inputs", bundled, 201)
    call("manager", "DELETE", f"{installer}/pin", status=204)
    with timed("a run that isn't pinned takes it"):
        call("builder", "POST", f"{declare('installer', 2)}/inputs", bundled, 201)

    bad, installer = f"/branches/{longest('main')}/runs/1", declare("installer", 4)
    with timed("list a source's dependents"):
        assert len(call("developer", "GET", f"{bad}/dependents")["items"]) == 4
    with timed("withdraw it"):
        withdrawn = call("manager", "PUT", f"{bad}/withdrawal", {"reason": "bad"}, 201)["run"]
    for what, request in {
        "read the blocked bundle": ("developer", "GET", bundle),
        "pin it again": ("manager", "PUT", f"{bundle}/pin", {}),
        "refuse it as an input": ("builder", "POST", f"{installer}/inputs", bundled, 409),
        "refuse to copy it": ("builder", "PUT", f"{file(installer, 0)}/copy", {"from": bundled}, 409),
    }.items():
        with timed(what):
            assert call(*request)["blocked_by"] == [withdrawn]
    with timed("reinstate the source"):
        call("manager", "DELETE", f"{bad}/withdrawal", status=204)

    # The copy is pinned only for now, and its own rule keeps it out of the sweeps below.
    mirror = declare_pinned("mirror", 1)
    with timed("a pinned run copies the bundle"):
        call("builder", "PUT", f"{file(mirror, 0)}/copy", {"from": bundled}, 201)
    call("manager", "DELETE", f"{mirror}/pin", status=204)
    call("manager", "PUT", f"/rules/{longest('mirror')}", {"keep_seconds": 86_400}, 201)

    fix = declare("fix", 1)
    unrelated = upload(fix, "app")
    call("manager", "PUT", "/rules/*", {"keep_seconds": 1}, 201)
    time.sleep(1.1)
    [source] = call("developer", "GET", f"{releases[1]}/inputs?limit=1")["items"]
    with timed("explain"):
        assert len(call("developer", "GET", source["url"] + "/why")["chain"]) == 2
    assert call("developer", "GET", unrelated["url"] + "/why")["status"] == "due"
    assert call("developer", "GET", f"{fix}/artifacts")["items"][0]["status"] == "due"
    with timed("sweep"):
        assert call("manager", "POST", "/sweep") == {"expired": 1}
    late = upload(fix, "log")

with server(SWEEP_EVERY="1s"), timed("a regular sweep, after a restart"):
    deadline = time.monotonic() + 120
    while call("developer", "GET", late["url"] + "/why")["status"] != "expired":
        assert time.monotonic() < deadline, "no sweep expired the file"
    call("developer", "GET", source["url"])

with server(SWEEP_EVERY="36500d"):
    # Only the 200,000 sources expire.
    call("manager", "DELETE", "/rules/*", status=204)
    call("manager", "PUT", f"/rules/{longest('main')}", {"keep_seconds": 1}, 201)
    call("manager", "DELETE", f"{bundle}/pin", status=204)
    with timed("sweep the sources"):
        call("manager", "POST", "/sweep")

    installer = declare_pinned("installer", 3)
    with timed("a pinned run refuses the bundle"):
        refused = call("builder", "POST", f"{installer}/inputs", bundled, 409)
    with timed("it refuses to copy it too"):
        uncopied = call("builder", "PUT", f"{file(installer, 0)}/copy", {"from": bundled}, 409)
    call("manager", "PUT", f"{installer}/pin", {"allow_missing": True})
    call("builder", "POST", f"{installer}/inputs", bundled, 201)
    with timed("read a pin that lacks them all"):
        shown = call("developer", "GET", f"{installer}/pin")
    for reply in (refused, uncopied, shown):
        assert reply["missing_count"] == 200_000 and len(reply["missing"]) == 100
