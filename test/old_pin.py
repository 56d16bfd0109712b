#!/usr/bin/env python3
"""A pin that was saved before pins remembered allow_missing counts as allowing it.
That data has nothing withdrawn, and its inputs count once something is.

old_pin.tar.gz is a data folder that commit 71fda8a wrote, less the store's reserve of disk space.
In it, main 1 was built from lib 1's app, which has expired, and rel 1 is pinned with only a note.
"""
import os
import sys
import tarfile

sys.dont_write_bytecode = True
from keeper import call, server

with tarfile.open(os.path.join(os.path.dirname(__file__), "old_pin.tar.gz")) as archive:
    archive.extractall()

with server():
    [pin] = call("developer", "GET", "/pins")["items"]
    assert pin["note"] == "1.0" and pin["allow_missing"] is True

    [app] = call("developer", "GET", "/branches/main/latest")["artifacts"]
    call("builder", "POST", "/branches/rel/runs/1/inputs", app["label"], 201)
    [missing] = call("developer", "GET", "/branches/rel/runs/1/pin")["missing"]
    assert missing["run"] == {"branch": "lib", "number": 1}

    assert call("developer", "GET", "/withdrawals")["items"] == []
    dependents = call("developer", "GET", "/branches/lib/runs/1/dependents")["items"]
    assert [item["run"]["branch"] for item in dependents] == ["main", "rel"]
    call("manager", "PUT", "/branches/lib/runs/1/withdrawal", {"reason": "bad"}, 201)
    call("developer", "GET", "/branches/main/latest", status=404)
