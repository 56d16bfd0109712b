#!/usr/bin/env python3
"""A job with the most outputs passes at its last attempt, whether a result or a file comes last."""
import sys

sys.dont_write_bytecode = True
from keeper import call, in_parallel, longest, server, timed

outputs = [longest(i) for i in range(5000)]
job = {"name": longest("job"), "platform": longest("linux"), "outputs": outputs}


def build(run, is_result_last):
    attempts = f"{run}/jobs/{job['name']}/{job['platform']}/attempts"

    def report(attempt, outcome):
        call("builder", "PUT", f"{attempts}/{attempt}", {"outcome": outcome}, 201)

    def upload(name):
        call("builder", "PUT", f"{attempts}/1000/files/{name}?kind=package", b"contents", 201)

    call("builder", "PUT", run, {"commit": "abc", "jobs": [job]}, 201)
    in_parallel(lambda attempt: report(attempt, "failed"), range(1, 1000))
    in_parallel(upload, outputs if is_result_last else outputs[:-1])
    with timed("complete the set"):
        report(1000, "passed")
        if not is_result_last:
            upload(outputs[-1])


with server(SWEEP_EVERY="36500d"):
    for number, is_result_last in enumerate([True, False]):
        run = f"/branches/{longest('main')}/runs/{number}"
        build(run, is_result_last)
        members = call("developer", "GET", f"{run}/set")["artifacts"]
        assert [member["label"]["attempt"] for member in members] == [1000] * 5000
