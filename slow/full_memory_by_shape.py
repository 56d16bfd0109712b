#!/usr/bin/env python3
"""Whatever builds have filled memory with, the server can still be managed, in the same memory.
Its twin in test/ tries only three of the shapes.

Run it in an empty folder, with the built server's path in PROGRAM and a free port in PORT. To try only
some shapes, name them. To try a larger server, set STET_MEMORY.
"""
import os
import sys

sys.dont_write_bytecode = True
sys.path.append(os.path.join(os.path.dirname(__file__), "..", "test"))
from shapes import SHAPES, manage

for shape in sys.argv[1:] or SHAPES:
    manage(shape, os.environ.get("STET_MEMORY", "48M"))
