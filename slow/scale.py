#!/usr/bin/env python3
"""The largest artifact, and a pin on a chain of 50,000 runs. It needs 5 GB of free disk.

Run it in an empty folder, with the built server's path in PROGRAM and a free port in PORT.
"""
import hashlib
import os
import sys
import time

sys.dont_write_bytecode = True
sys.path.append(os.path.join(os.path.dirname(__file__), "..", "test"))
from keeper import call, in_parallel, make_due, send, server, sweep, timed
from runs import Run

RUNS = 50_000


def build(number):
    run = Run("main", number).declare()
    run.upload_file("log", kind="log")
    return run.upload().finish()


def peak_memory(process):
    return next(line for line in open(f"/proc/{process.pid}/status") if "VmHWM" in line).strip()


with server() as process:
    with timed(f"{RUNS} runs"):
        runs = in_parallel(build, range(RUNS))
        in_parallel(lambda number: runs[number].take(runs[number - 1]), range(1, RUNS))
    first, last = runs[0], runs[-1]

    piece, pieces = os.urandom(1 << 20), 4096
    with timed("upload 4 GiB"):
        size = {"content-length": str(len(piece) * pieces)}
        path = f"{first.file('image')}?kind=package"
        image = call("builder", "PUT", path, (piece for _ in range(pieces)), 201, size)
    with timed("download 4 GiB"):
        digest, reply = hashlib.sha256(), send("developer", "GET", image["url"])
        while received := reply.read(len(piece)):
            assert received == piece
            digest.update(received)
        assert digest.hexdigest() == image["sha256"] and image["size"] == 4 << 30

    with timed("latest"):
        assert call("developer", "GET", "/branches/main/latest")["run"] == last.id
    with timed("pin"):
        last.pin()
    release = Run("release", 1).declare().pin()
    with timed("a pinned run takes the whole chain as an input"):
        release.take(last)
    with timed("read its pin"):
        assert release.get("/pin")["missing_count"] == 0
    release.unpin()
    with timed("explain the far end of the chain"):
        assert len(first.why("app")["chain"]) == RUNS - 1

    make_due("*", sets=0)
    with timed("sweep the logs and the image"):
        assert sweep() == {"expired": RUNS}
    with timed("build just after that"):
        build(RUNS)
    print(peak_memory(process))

started = time.monotonic()
with server():
    print(f"restart: {time.monotonic() - started:.2f} s")
    assert first.download("app") == b"app"
