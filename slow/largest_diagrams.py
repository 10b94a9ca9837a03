#!/usr/bin/env python3
"""Runs the heaviest calls side by side, which takes a few minutes and about 3 GB.

From the project's top, after a build: PROGRAM=tmp/main PORT=9000 slow/largest_diagrams.py
"""
import pathlib
import sys

sys.path.insert(0, str(pathlib.Path(__file__).parent.parent / "test"))
from support.client import Client, running_server, terms
from support.diagrams import LARGEST_KNOT, SLOW_KNOT, braid_closure, torus_terms

A_DAY = 86_400_000
weave = braid_closure([1, -2] * 2500)  # 5,000 crossings, and coefficients of a thousand digits

with running_server("--memory-mb", "8192"):
    client = Client()
    client.send("jones", id="wide", crossings=SLOW_KNOT, time_ms=A_DAY)
    client.send("jones", id="too wide", crossings=LARGEST_KNOT, time_ms=A_DAY)
    client.send("compare", id="long", left=weave, right=weave[::-1], time_ms=A_DAY)

    # The client is silent for longer than the read timeout, and mustn't be cut off for it.
    replies = {reply["id"]: reply for reply in (client.receive() for _ in range(3))}
    assert terms(replies["wide"]) == torus_terms(13, 14)
    assert replies["too wide"]["reason"] == "too_large"
    assert replies["long"]["verdict"] == "inconclusive"
    assert client.call("jones", crossings=[])["jones"] == "1"
