#!/usr/bin/env python3
"""Resumes 40 large knots in short rounds, with room for only one to grow. It takes a few minutes.

From the project's top, after a build: PROGRAM=tmp/main PORT=9000 slow/resuming_in_rounds.py
"""
import pathlib
import random
import sys

sys.path.insert(0, str(pathlib.Path(__file__).parent.parent / "test"))
from support.batches import finish_in_rounds
from support.client import Client, running_server, terms
from support.diagrams import torus_knot, torus_terms

for reorder in [list.sort, random.Random(1).shuffle]:
    with running_server("--memory-mb", "330"):
        for reply in finish_in_rounds(Client(), [torus_knot(11, 12)] * 40, 300, reorder, max_seconds=300):
            assert terms(reply) == torus_terms(11, 12)
