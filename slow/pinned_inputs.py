#!/usr/bin/env python3
"""Two pinned releases, each built from all 100,000 files of a run, with the longest names.
Each route or job that follows inputs still has to give the right answer.

Run it in an empty folder, with the built server's path in PROGRAM and a free port in PORT.
"""
import os
import sys
import time

sys.dont_write_bytecode = True
sys.path.append(os.path.join(os.path.dirname(__file__), "..", "test"))
from keeper import call, in_parallel, longest, make_due, server, set_rule, sweep, timed
from runs import Run

APP, LOG = longest("app"), longest("log")


def declare(branch, number):
    return Run.with_longest_names(branch, number).declare()


def upload(run, name):
    return run.upload_file(name, b"")["label"]


def build_release(number):
    source, release = declare("main", number), declare("release", number).pin()
    in_parallel(lambda name: release.take_input(upload(source, longest(name))), range(100_000))
    return release


with server():
    with timed("200,000 inputs"):
        releases = in_parallel(build_release, [1, 2])

    # From here on, they're kept only by way of a run that was built from both releases.
    bundle = declare("bundle", 1)
    for release in releases:
        bundle.take_input(upload(release, APP))
        release.unpin()
    with timed("pin"):
        assert bundle.put_pin()["missing_count"] == 0
    with timed("read the pin"):
        assert bundle.get("/pin")["missing_count"] == 0

    bundled, installer = upload(bundle, APP), declare("installer", 1).pin()
    with timed("a pinned run takes the bundle"):
        installer.take_input(bundled)
    installer.unpin()
    with timed("a run that isn't pinned takes it"):
        declare("installer", 2).take_input(bundled)

    bad, installer = Run.with_longest_names("main", 1), declare("installer", 4)
    with timed("list a source's dependents"):
        assert len(bad.get("/dependents")["items"]) == 4
    with timed("withdraw it"):
        bad.withdraw()
    for what, request in {
        "read the blocked bundle": bundle.get,
        "pin it again": lambda: bundle.put_pin(status=200),
        "refuse it as an input": lambda: installer.take_input(bundled, 409),
        "refuse to copy it": lambda: installer.copy_file(installer.parts[0], bundled, 409),
    }.items():
        with timed(what):
            assert request()["blocked_by"] == [bad.id]
    with timed("reinstate the source"):
        bad.reinstate()

    # The copy is pinned only for now, and its own rule keeps it out of the sweeps below.
    mirror = declare("mirror", 1).pin()
    with timed("a pinned run copies the bundle"):
        mirror.copy_file(mirror.parts[0], bundled)
    mirror.unpin()
    set_rule(mirror.id["branch"], seconds=86_400)

    fix = declare("fix", 1)
    upload(fix, APP)
    make_due("*")
    [source] = releases[1].get("/inputs?limit=1")["items"]
    with timed("explain"):
        assert len(call("developer", "GET", source["url"] + "/why")["chain"]) == 2
    assert fix.why(APP)["status"] == "due"
    assert fix.get("/artifacts")["items"][0]["status"] == "due"
    with timed("sweep"):
        assert sweep() == {"expired": 1}
    upload(fix, LOG)

with server(SWEEP_EVERY="1s"), timed("a regular sweep, after a restart"):
    deadline = time.monotonic() + 120
    while fix.why(LOG)["status"] != "expired":
        assert time.monotonic() < deadline, "no sweep expired the file"
    call("developer", "GET", source["url"])

with server():
    # Only the 200,000 sources expire.
    call("manager", "DELETE", "/rules/*", status=204)
    set_rule(longest("main"))
    bundle.unpin()
    with timed("sweep the sources"):
        sweep()

    installer = declare("installer", 3).pin()
    with timed("a pinned run refuses the bundle"):
        refused = installer.take_input(bundled, 409)
    with timed("it refuses to copy it too"):
        uncopied = installer.copy_file(installer.parts[0], bundled, 409)
    installer.put_pin(status=200, allow_missing=True)
    installer.take_input(bundled)
    with timed("read a pin that lacks them all"):
        shown = installer.get("/pin")
    for reply in (refused, uncopied, shown):
        assert reply["missing_count"] == 200_000 and len(reply["missing"]) == 100
