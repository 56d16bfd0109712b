#!/usr/bin/env python3
"""The largest plan is accepted even if each byte of its names is sent as a six-byte escape."""
import json
import sys

sys.dont_write_bytecode = True
from keeper import call, longest, server


def escaped(suffix):
    return "".join(f"\\u{ord(char):04x}" for char in longest(suffix))


outputs = [escaped(i) for i in range(5)]
jobs = [{"name": escaped("job"), "platform": escaped(i), "outputs": outputs} for i in range(1000)]
plan = json.dumps({"commit": escaped("abc"), "jobs": jobs}, indent=4).replace("\\\\", "\\")

with server():
    headers = {"content-type": "application/json"}
    run = call("builder", "PUT", "/branches/main/runs/1", plan.encode(), 201, headers)
    assert len(run["jobs"]) == 1000 and run["jobs"][0]["outputs"][0] == longest(0)
