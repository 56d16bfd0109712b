#!/usr/bin/env python3
"""Once large plans have filled memory, sweeps go on, so a manager can still say what they must spare.
A withdrawal works then too, with all that it blocks, and so does a restart.
"""
import sys

sys.dont_write_bytecode = True
from keeper import call, in_parallel, longest, make_due, send, server, set_rule, sweep
from runs import Run

USERS = longest("users")
pinned, ruled, unwanted, base = (Run(branch, 1) for branch in ("pinned", "ruled", "unwanted", "base"))


def pass_from_base(number):
    Run(USERS, number).declare().take(base).upload().finish()


def fill_memory():
    outputs = [longest(i) for i in range(200)]
    for number in range(10_000):
        filler = Run("filler", number, outputs)
        reply = send("builder", "PUT", filler.path, filler.plan())
        reply.read()
        if reply.status not in (200, 201):
            break
    assert reply.status == 507, reply.status


with server(STET_MEMORY="200M"):
    for run in (pinned, ruled, unwanted, base):
        run.declare().upload()
    in_parallel(pass_from_base, range(1_000))
    for branch in ("base", USERS):
        set_rule(branch, seconds=86_400)
    make_due("*")

    fill_memory()
    pinned.put_pin(note="x" * 1000)
    set_rule("ruled", seconds=86_400)
    assert sweep() == {"expired": 1}
    for run in (pinned, ruled):
        assert run.download("app") == b"app"
    unwanted.download("app", status=410)

    fill_memory()
    base.withdraw("x" * 1000)
    call("developer", "GET", f"/branches/{USERS}/latest", status=404)

with server(STET_MEMORY="200M"):
    fill_memory()
    call("developer", "GET", f"/branches/{USERS}/latest", status=404)
    base.reinstate()
    assert call("developer", "GET", f"/branches/{USERS}/latest")["run"]["number"] == 999
