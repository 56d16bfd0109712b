"""Runs with one job and many parts, for the scripts here and in slow/."""
from keeper import call, in_parallel, send

PARTS = [f"libfoo-component-{number:05}.tar.gz" for number in range(200)]


class Full(Exception):
    """A build got 507."""


def build(method, path, body):
    reply = send("builder", method, path, body)
    text = reply.read()
    if reply.status == 507:
        raise Full(text)
    assert reply.status == 201, (method, path[:200], reply.status, text[:300])


class Run:
    def __init__(self, branch, number, parts=PARTS):
        self.id, self.parts = {"branch": branch, "number": number}, parts
        self.path = f"/branches/{branch}/runs/{number}"
        self.attempt = f"{self.path}/jobs/build/linux/attempts/1"

    def file(self, name):
        return f"{self.attempt}/files/{name}"

    def label(self, name):
        return {"run": self.id, "job": "build", "platform": "linux", "attempt": 1, "name": name}

    def declare(self):
        job = {"name": "build", "platform": "linux", "outputs": self.parts}
        build("PUT", self.path, {"commit": "abc", "jobs": [job]})
        return self

    def pin(self):
        call("manager", "PUT", f"{self.path}/pin", {}, 201)
        return self

    def each_part(self, request, parts=None):
        in_parallel(lambda name: build(*request(name)), parts or self.parts)
        return self

    def upload(self):
        return self.each_part(lambda name: ("PUT", f"{self.file(name)}?kind=package", name.encode()))

    def copy(self, source):
        return self.each_part(lambda name: ("PUT", f"{self.file(name)}/copy", {"from": source.label(name)}))

    def take(self, source):
        return self.each_part(lambda name: ("POST", f"{self.path}/inputs", source.label(name)), source.parts)

    def finish(self):
        build("PUT", self.attempt, {"outcome": "passed"})
        return self
