#!/usr/bin/env python3
"""Reads a batch's replies 70 s after sending it.

From the project's top, after a build: PROGRAM=tmp/main PORT=9000 slow/unread_replies.py
"""
import pathlib
import sys
import time

sys.path.insert(0, str(pathlib.Path(__file__).parent.parent / "test"))
from support.client import Client, running_server
from support.diagrams import braid_closure

with running_server():
    client = Client()
    client.send_batch("jones", range(900), crossings=braid_closure([1, -2] * 100))
    time.sleep(70)
    first, *others = [reply["terms"] for reply in client.receive_batch(range(900))]
    assert (first[0], first[-1]) == ([-100, "1"], [100, "1"]) and others == [first] * 899
