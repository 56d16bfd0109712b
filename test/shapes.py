"""Fills a server's memory with builds of some shape, and then does all that a manager needs to.

Each shape makes one thing as large as it can be. It's given the first run, which all the others are built
from, and yields each later one that would be costliest to pin.
"""
import contextlib
import itertools

from keeper import Full, call, in_parallel, longest, make_due, server, set_rule, sweep, timed
from runs import Run


def names(count):
    return [str(number) for number in range(count)]


def nightlies(first):
    """Each run copies all of the one before."""
    run = first
    for number in itertools.count(1):
        run = Run(first.id["branch"], number, first.parts).declare().copy(run).finish()
        yield run


def small_runs(first):
    """There are as many runs with a file as can be, in 16 chains that keep joining."""
    joint, branch = first, first.id["branch"]

    def chain(start):
        run = joint
        for number in range(start, start + 20):
            run = Run(branch, number, ["0"]).declare().copy(run)
        return run

    for start in itertools.count(1, 321):
        ends = in_parallel(chain, range(start, start + 320, 20))
        joint = Run(branch, start + 320, ["0"]).declare().upload()
        in_parallel(joint.take, ends)
        yield joint


def empty_runs(first):
    """There are as many runs as can be, and each has just one input."""

    def use_first(number):
        return Run(longest("users"), number, ["0"]).declare().take(first)

    for start in itertools.count(0, 320):
        yield in_parallel(use_first, range(start, start + 320))[-1]


def many_inputs(first):
    """Each run has only inputs, which are all of the first run's files."""
    for number in itertools.count(1):
        yield Run("b", number, ["0"]).declare().take(first)


def all_earlier_runs(first):
    """Each run takes an input from every run before it."""
    runs = [first]
    for number in itertools.count(1):
        run = Run("b", number, ["0"]).declare().upload()
        in_parallel(run.take, runs)
        runs.append(run)
        yield run


def two_large_runs(first):
    """One run has half of the files, and the other has a copy of each."""
    last = Run("b", 1, ["0"]).declare()
    for start in itertools.count(1, 500):
        first.parts = last.parts = [str(number) for number in range(start, start + 500)]
        last.copy(first.upload())
        yield last


SHAPES = {
    "nightlies": (nightlies, Run("b", 0, names(200))),
    "long_names": (nightlies, Run(longest("b"), 0, [longest(name) for name in names(200)])),
    "long_branch": (nightlies, Run(longest("b"), 0, names(200))),
    "small_runs": (small_runs, Run("b", 0, names(1))),
    "small_runs_long_branch": (small_runs, Run(longest("b"), 0, names(1))),
    "empty_runs": (empty_runs, Run("b", 0, names(1))),
    "many_inputs": (many_inputs, Run("b", 0, names(1_000))),
    "all_earlier_runs": (all_earlier_runs, Run("b", 0, names(1))),
    "two_large_runs": (two_large_runs, Run("b", 0, names(1))),
}


def manage(shape, memory):
    grow, first = SHAPES[shape]
    settings = {"STET_MEMORY": memory, "DATA": shape}
    with server(**settings):
        first_name = first.parts[0]
        with timed(f"{shape}: fill"), contextlib.suppress(Full):
            for last in grow(first.declare().upload()):
                pass
        source = last.get("/inputs?limit=1")["items"][0]["url"]

        last.pin()
        make_due("*", sets=0)
        first.get("/dependents")
        first.withdraw()
        assert last.get("/pin")["blocked_by"] == [first.id]
        sweep()
        assert call("developer", "GET", f"{source}/why")["status"] == "kept"

        last.unpin()
        set_rule(first.id["branch"], sets=0)
        with timed(f"{shape}: sweep"):
            sweep()
        first.download(first_name, status=410)
        last.put_pin(status=409)
        missing = last.put_pin(allow_missing=True)

    with server(**settings):
        assert last.get("/pin") == missing
        first.reinstate()
        assert last.get()["blocked_by"] == []
