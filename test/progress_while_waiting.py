#!/usr/bin/env python3
"""Checks that a call which has to wait behind slow ones keeps what it did before it waited."""
import time

from support.client import AN_HOUR, Client, running_server
from support.diagrams import SLOW_KNOT, torus_knot

with running_server("--memory-mb", "8192"):
    slow, client = Client(), Client()
    for _ in range(100):
        slow.send("jones", crossings=SLOW_KNOT, time_ms=AN_HOUR)
    time.sleep(20)
    first = client.call("jones", crossings=torus_knot(11, 12), time_ms=300)
    second = client.call("jones", crossings=torus_knot(11, 12), time_ms=5_000)
    if second["status"] != "done":
        assert second["progress_saved"] and second["crossings_done"] >= first["crossings_done"], (first, second)
