#!/usr/bin/env python3
"""A large file goes through real sockets and the disk, outlasts a kill, and is then swept away.
A backup that was made as README.md says still has it, and a copy of it there outlasts it.
"""
import hashlib
import os
import shutil
import sys
import time

sys.dont_write_bytecode = True
from keeper import call, send, server, set_rule, sweep
from runs import Run

release, stable = Run("release/1.0", 1), Run("stable", 1)
contents = os.urandom(32 << 20)


def is_on_disk():
    for folder, _, names in os.walk("data/blobs"):
        if any(os.path.getsize(os.path.join(folder, name)) >= len(contents) for name in names):
            return True
    return False


with server(SWEEP_EVERY=""):
    release.declare().upload_file("app", contents)
    release.finish()

with server(SWEEP_EVERY="") as process:
    release.get("/set")
    process.terminate()
    process.wait()
shutil.copytree("data", "backup")

with server(SWEEP_EVERY="1s"):
    [app] = call("developer", "GET", "/branches/release%2F1.0/latest")["artifacts"]
    assert app["sha256"] == hashlib.sha256(contents).hexdigest()
    assert send("developer", "GET", app["url"]).read() == contents
    assert is_on_disk()

    set_rule("release%2F*", sets=0)
    deadline = time.monotonic() + 30
    while release.why("app")["status"] != "expired":
        assert time.monotonic() < deadline, "no sweep expired the file"
        time.sleep(0.2)
    release.download("app", status=410)

    time.sleep(2)
    while is_on_disk():
        assert time.monotonic() < deadline, "the file is still on the disk"
        time.sleep(0.2)

with server(DATA="backup"):
    assert send("developer", "GET", app["url"]).read() == contents

    # A copy outlasts its source, and a kill.
    stable.declare().copy(release)
    set_rule("release%2F*", sets=0)
    assert sweep() == {"expired": 1}
    time.sleep(2)

with server(DATA="backup", SWEEP_EVERY=""):
    assert stable.download("app") == contents
