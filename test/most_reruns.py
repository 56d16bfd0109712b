#!/usr/bin/env python3
"""A job with the most outputs passes at its last attempt, whether a result, an upload or a copy comes last."""
import sys

sys.dont_write_bytecode = True
from keeper import call, in_parallel, longest, server, timed
from runs import Run

outputs = [longest(i) for i in range(5000)]
runs = [Run.with_longest_names("main", number, outputs, attempt=1000) for number in range(3)]


def build(run, last):
    def fail(attempt):
        call("builder", "PUT", f"{run.attempts}/{attempt}", {"outcome": "failed"}, 201)

    def copy(name):
        run.copy_file(name, runs[0].label(name))

    add = copy if last == "copy" else run.upload_file

    run.declare()
    in_parallel(fail, range(1, 1000))
    in_parallel(add, outputs if last == "result" else outputs[:-1])
    with timed("complete the set"):
        run.finish()
        if last != "result":
            add(outputs[-1])


with server():
    for run, last in zip(runs, ["result", "upload", "copy"]):
        build(run, last)
        members = run.get("/set")["artifacts"]
        assert [member["label"]["attempt"] for member in members] == [1000] * 5000
