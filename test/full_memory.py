#!/usr/bin/env python3
"""A small server that builds have filled can still be managed. slow/any_full_memory.py has more shapes."""
import sys

sys.dont_write_bytecode = True
from filling import manage

for shape in ("nightlies", "long_names", "empty_runs"):
    manage(shape, "48M")
