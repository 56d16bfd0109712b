"""Runs with one job, and the requests about them, for the scripts here and in slow/."""
from urllib.parse import quote

from keeper import call, in_parallel, longest, send

NIGHTLY_PARTS = [f"libfoo-component-{number:05}.tar.gz" for number in range(200)]


class Run:
    """`parts` are the job's outputs. Its files and its result go to the one attempt."""

    def __init__(self, branch, number, parts=("app",), job="build", platform="linux", attempt=1):
        self.id, self.parts = {"branch": branch, "number": number}, parts
        self.job = {"name": job, "platform": platform, "outputs": parts}
        self.made_by = {"run": self.id, "job": job, "platform": platform, "attempt": attempt}
        self.path = f"/branches/{quote(branch, safe='')}/runs/{number}"
        self.attempts = f"{self.path}/jobs/{job}/{platform}/attempts"
        self.attempt = f"{self.attempts}/{attempt}"

    @classmethod
    def with_longest_names(cls, branch, number, parts=(longest(0),), platform="linux", attempt=1):
        return cls(longest(branch), number, parts, longest("job"), longest(platform), attempt)

    def plan(self):
        return {"commit": "abc", "jobs": [self.job]}

    def file(self, name):
        return f"{self.attempt}/files/{name}"

    def label(self, name):
        return {**self.made_by, "name": name}

    # Each of these is one request, which has to get `status`, and returns the reply.

    def upload_file(self, name, contents=None, kind="package", status=201):
        """Unless it's given other contents, a file holds its own name."""
        body = name.encode() if contents is None else contents
        return call("builder", "PUT", f"{self.file(name)}?kind={kind}", body, status)

    def copy_file(self, name, label, status=201):
        return call("builder", "PUT", f"{self.file(name)}/copy", {"from": label}, status)

    def take_input(self, label, status=201):
        return call("builder", "POST", f"{self.path}/inputs", label, status)

    def get(self, part="", status=200):
        return call("developer", "GET", self.path + part, status=status)

    def why(self, name):
        return call("developer", "GET", f"{self.file(name)}/why")

    def download(self, name, status=200):
        reply = send("developer", "GET", self.file(name))
        contents = reply.read()
        assert reply.status == status, (self.id, name, reply.status)
        return contents

    def put_pin(self, status=201, **body):
        return call("manager", "PUT", f"{self.path}/pin", body, status)

    def unpin(self):
        return call("manager", "DELETE", f"{self.path}/pin", status=204)

    def withdraw(self, reason="bad"):
        return call("manager", "PUT", f"{self.path}/withdrawal", {"reason": reason}, 201)

    def reinstate(self):
        return call("manager", "DELETE", f"{self.path}/withdrawal", status=204)

    # Each of these is a step in the run's life, and returns the run.

    def declare(self):
        call("builder", "PUT", self.path, self.plan(), 201)
        return self

    def pin(self):
        self.put_pin()
        return self

    def upload(self):
        return self.for_each(self.parts, self.upload_file)

    def copy(self, source):
        return self.for_each(self.parts, lambda name: self.copy_file(name, source.label(name)))

    def take(self, source):
        return self.for_each(source.parts, lambda name: self.take_input(source.label(name)))

    def finish(self):
        call("builder", "PUT", self.attempt, {"outcome": "passed"}, 201)
        return self

    def for_each(self, names, request):
        # A pool of threads would cost more than one request does.
        if len(names) == 1:
            request(names[0])
        else:
            in_parallel(request, names)
        return self
