#!/usr/bin/env python3
"""A small server that builds of three shapes have filled can still be managed. Its twin in slow/ has all nine."""
import sys

sys.dont_write_bytecode = True
from shapes import manage

for shape in ("nightlies", "long_names", "empty_runs"):
    manage(shape, "48M")
