#!/usr/bin/env python3
"""The largest artifact, and a pin on a chain of 50,000 runs. It needs 5 GB of free disk.

Run it in an empty folder, with the built server's path in PROGRAM and a free port in PORT.
"""
import hashlib
import os
import sys
import time

sys.dont_write_bytecode = True
sys.path.append(os.path.join(os.path.dirname(__file__), "..", "test"))
from keeper import call, in_parallel, send, server, timed

RUNS = 50_000
PLAN = {"commit": "abc", "jobs": [{"name": "build", "platform": "linux", "outputs": ["app"]}]}


def run(number):
    return f"/branches/main/runs/{number}"


def attempt(number):
    return f"{run(number)}/jobs/build/linux/attempts/1"


def build(number):
    call("builder", "PUT", run(number), PLAN, 201)
    call("builder", "PUT", f"{attempt(number)}/files/log?kind=log", b"log", 201)
    app = call("builder", "PUT", f"{attempt(number)}/files/app?kind=package", b"app", 201)
    call("builder", "PUT", attempt(number), {"outcome": "passed"}, 201)
    return app["label"]


def peak_memory(process):
    return next(line for line in open(f"/proc/{process.pid}/status") if "VmHWM" in line).strip()


with server(SWEEP_EVERY="36500d") as process:
    with timed(f"{RUNS} runs"):
        apps = in_parallel(build, range(RUNS))
        in_parallel(lambda n: call("builder", "POST", f"{run(n)}/inputs", apps[n - 1], 201), range(1, RUNS))

    piece, pieces = os.urandom(1 << 20), 4096
    with timed("upload 4 GiB"):
        size = {"content-length": str(len(piece) * pieces)}
        path = f"{attempt(0)}/files/image?kind=package"
        image = call("builder", "PUT", path, (piece for _ in range(pieces)), 201, size)
    with timed("download 4 GiB"):
        digest, reply = hashlib.sha256(), send("developer", "GET", image["url"])
        while received := reply.read(len(piece)):
            assert received == piece
            digest.update(received)
        assert digest.hexdigest() == image["sha256"] and image["size"] == 4 << 30

    with timed("latest"):
        assert call("developer", "GET", "/branches/main/latest")["run"]["number"] == RUNS - 1
    with timed("pin"):
        call("manager", "PUT", f"{run(RUNS - 1)}/pin", {}, 201)
    release = "/branches/release/runs/1"
    call("builder", "PUT", release, PLAN, 201)
    call("manager", "PUT", f"{release}/pin", {}, 201)
    with timed("a pinned run takes the whole chain as an input"):
        call("builder", "POST", f"{release}/inputs", apps[-1], 201)
    with timed("read its pin"):
        assert call("developer", "GET", f"{release}/pin")["missing_count"] == 0
    call("manager", "DELETE", f"{release}/pin", status=204)
    with timed("explain the far end of the chain"):
        assert len(call("developer", "GET", f"{attempt(0)}/files/app/why")["chain"]) == RUNS - 1

    call("manager", "PUT", "/rules/*", {"keep_seconds": 1, "keep_sets": 0}, 201)
    time.sleep(1.1)
    with timed("sweep the logs and the image"):
        assert call("manager", "POST", "/sweep") == {"expired": RUNS}
    with timed("build just after that"):
        build(RUNS)
    print(peak_memory(process))

started = time.monotonic()
with server(SWEEP_EVERY="36500d"):
    print(f"restart: {time.monotonic() - started:.2f} s")
    assert send("developer", "GET", f"{attempt(0)}/files/app").read() == b"app"
