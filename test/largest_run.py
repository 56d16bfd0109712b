#!/usr/bin/env python3
"""The largest plan, with the longest names, is built, pinned, explained and swept."""
import sys
import time

sys.dont_write_bytecode = True
from keeper import call, in_parallel, longest, server, timed

BRANCH = f"/branches/{longest('main')}"
RUN = f"{BRANCH}/runs/{2**63 - 1}"
outputs = [longest(i) for i in range(5)]
jobs = [{"name": longest("job"), "platform": longest(i), "outputs": outputs} for i in range(1000)]


def build(job):
    attempt = f"{RUN}/jobs/{job['name']}/{job['platform']}/attempts/1000"
    for name in outputs:
        call("builder", "PUT", f"{attempt}/files/{name}?kind=package", b"contents", 201)
    call("builder", "PUT", attempt, {"outcome": "passed"}, 201)


with server(SWEEP_EVERY="36500d"):
    with timed("declare"):
        call("builder", "PUT", RUN, {"commit": longest("abc"), "jobs": jobs}, 201)
    with timed("build"):
        in_parallel(build, jobs)
    with timed("latest"):
        assert len(call("developer", "GET", f"{BRANCH}/latest")["artifacts"]) == 5000

    call("manager", "PUT", "/rules/*", {"keep_seconds": 1}, 201)
    time.sleep(1.1)
    with timed("explain"):
        page = call("developer", "GET", f"{RUN}/artifacts?limit=1000")
        assert page["items"] and all(item["status"] == "kept" for item in page["items"])
    with timed("sweep while it's the latest"):
        assert call("manager", "POST", "/sweep") == {"expired": 0}
    with timed("pin"):
        call("manager", "PUT", f"{RUN}/pin", {}, 201)

    call("manager", "PUT", "/rules/*", {"keep_seconds": 1, "keep_sets": 0})
    assert call("manager", "POST", "/sweep") == {"expired": 0}
    call("manager", "DELETE", f"{RUN}/pin", status=204)
    with timed("sweep"):
        assert call("manager", "POST", "/sweep") == {"expired": 5000}
