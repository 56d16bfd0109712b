#!/usr/bin/env python3
"""A job with the most outputs passes at its last attempt, whether a result, an upload or a copy comes last."""
import sys

sys.dont_write_bytecode = True
from keeper import call, in_parallel, longest, server, timed

outputs = [longest(i) for i in range(5000)]
job = {"name": longest("job"), "platform": longest("linux"), "outputs": outputs}


def build(run, last):
    attempts = f"{run}/jobs/{job['name']}/{job['platform']}/attempts"

    def report(attempt, outcome):
        call("builder", "PUT", f"{attempts}/{attempt}", {"outcome": outcome}, 201)

    def upload(name):
        call("builder", "PUT", f"{attempts}/1000/files/{name}?kind=package", b"contents", 201)

    def copy(name):
        first_run = {"branch": longest("main"), "number": 0}
        source = dict(run=first_run, job=job["name"], platform=job["platform"], attempt=1000, name=name)
        call("builder", "PUT", f"{attempts}/1000/files/{name}/copy", {"from": source}, 201)

    add = copy if last == "copy" else upload

    call("builder", "PUT", run, {"commit": "abc", "jobs": [job]}, 201)
    in_parallel(lambda attempt: report(attempt, "failed"), range(1, 1000))
    in_parallel(add, outputs if last == "result" else outputs[:-1])
    with timed("complete the set"):
        report(1000, "passed")
        if last != "result":
            add(outputs[-1])


with server(SWEEP_EVERY="36500d"):
    for number, last in enumerate(["result", "upload", "copy"]):
        run = f"/branches/{longest('main')}/runs/{number}"
        build(run, last)
        members = call("developer", "GET", f"{run}/set")["artifacts"]
        assert [member["label"]["attempt"] for member in members] == [1000] * 5000
