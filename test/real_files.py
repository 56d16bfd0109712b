#!/usr/bin/env python3
"""A large file goes through real sockets and the disk, outlasts a kill, and is then swept away.
A backup that was made as README.md says still has it, and a copy of it there outlasts it.
"""
import hashlib
import os
import shutil
import sys
import time

sys.dont_write_bytecode = True
from keeper import call, send, server

RUN = "/branches/release%2F1.0/runs/1"
ATTEMPT = f"{RUN}/jobs/build/linux/attempts/1"
PLAN = {"commit": "abc", "jobs": [{"name": "build", "platform": "linux", "outputs": ["app"]}]}
contents = os.urandom(32 << 20)


def is_on_disk():
    for folder, _, names in os.walk("data/blobs"):
        if any(os.path.getsize(os.path.join(folder, name)) >= len(contents) for name in names):
            return True
    return False


with server():
    call("builder", "PUT", RUN, PLAN, 201)
    call("builder", "PUT", f"{ATTEMPT}/files/app?kind=package", contents, 201)
    call("builder", "PUT", ATTEMPT, {"outcome": "passed"}, 201)

with server() as process:
    call("developer", "GET", f"{RUN}/set")
    process.terminate()
    process.wait()
shutil.copytree("data", "backup")

with server(SWEEP_EVERY="1s"):
    [app] = call("developer", "GET", "/branches/release%2F1.0/latest")["artifacts"]
    assert app["sha256"] == hashlib.sha256(contents).hexdigest()
    assert send("developer", "GET", app["url"]).read() == contents
    assert is_on_disk()

    call("manager", "PUT", "/rules/release%2F*", {"keep_seconds": 1, "keep_sets": 0}, 201)
    deadline = time.monotonic() + 30
    while call("developer", "GET", app["url"] + "/why")["status"] != "expired":
        assert time.monotonic() < deadline, "no sweep expired the file"
        time.sleep(0.2)
    call("developer", "GET", app["url"], status=410)

    time.sleep(2)
    while is_on_disk():
        assert time.monotonic() < deadline, "the file is still on the disk"
        time.sleep(0.2)

with server(DATA="backup", SWEEP_EVERY="36500d"):
    assert send("developer", "GET", app["url"]).read() == contents

    # A copy outlasts its source, and a kill.
    copy = app["url"].replace("release%2F1.0", "stable")
    call("builder", "PUT", "/branches/stable/runs/1", PLAN, 201)
    call("builder", "PUT", f"{copy}/copy", {"from": app["label"]}, 201)
    call("manager", "PUT", "/rules/release%2F*", {"keep_seconds": 1, "keep_sets": 0}, 201)
    assert call("manager", "POST", "/sweep") == {"expired": 1}
    time.sleep(2)

with server(DATA="backup"):
    assert send("developer", "GET", copy).read() == contents
