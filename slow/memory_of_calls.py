#!/usr/bin/env python3
"""Has 900 of the largest calls wait for 25 s in 256 MB, four times over. It takes a few minutes.

From the project's top, after a build: PROGRAM=tmp/main PORT=9000 slow/memory_of_calls.py
"""
import pathlib
import sys

sys.path.insert(0, str(pathlib.Path(__file__).parent.parent / "test"))
from support.diagrams import LARGEST_KNOT
from support.floods import flood, server_within_its_memory

for simplify in [False, True]:
    for connections in [1, 9]:
        with server_within_its_memory(f"simplify={simplify} on {connections} connections"):
            flood(900, connections, op="jones", crossings=LARGEST_KNOT, simplify=simplify, time_ms=25_000)
