#!/usr/bin/env python3
"""Each line of a Content-Digest is checked. A scene's client can't send a header twice."""
import email.message
import itertools
import sys

sys.dont_write_bytecode = True
from keeper import TOKENS, connections, server
from runs import Run

GOOD = "sha-256=:dw5gdiTWiSZcpsRIhNCAfZsFTSPEc8EGxyvp3gi3N2w=:"
BAD = "sha-256=:LwXUtonScMr7AihfNfRIZvfcii02ij+dESQ3PuqzH7E=:"

with server():
    run = Run("main", 1).declare()
    for name, lines in enumerate(itertools.product([GOOD, BAD, "sha-512=:AAAA:"], repeat=2)):
        headers = email.message.Message()
        headers["authorization"] = f"Bearer {TOKENS['builder']}"
        for line in lines:
            headers["content-digest"] = line
        connections.open.request("PUT", f"{run.file(name)}?kind=log", b"good", headers)
        reply = connections.open.getresponse()
        assert (reply.status, b"digest_differs" in reply.read()) == ((400, True) if BAD in lines else (201, False))
