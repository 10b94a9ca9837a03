#!/usr/bin/env python3
"""Has 900 of the largest calls wait for 25 s in 256 MB, four times over. It takes a few minutes.

From the project's top, after a build: PROGRAM=tmp/main PORT=9000 slow/waiting.py
"""
import pathlib
import sys

sys.path.insert(0, str(pathlib.Path(__file__).parent.parent / "test"))
from support.floods import flood_with_the_largest

flood_with_the_largest(time_ms=25_000)
