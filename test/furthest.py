#!/usr/bin/env python3
"""Checks that a call which has to wait behind slow ones keeps what it did before it waited."""
import time

from support.knots import Client, running_server, torus_knot

with running_server("--memory-mb", "8192"):
    slow, client = Client(), Client()
    for _ in range(100):
        slow.send("jones", crossings=torus_knot(13, 14), time_ms=3_600_000)
    time.sleep(20)
    first = client.call("jones", crossings=torus_knot(11, 12), time_ms=300)
    second = client.call("jones", crossings=torus_knot(11, 12), time_ms=5_000)
    if second["status"] != "done":
        assert second["progress_saved"] and second["crossings_done"] >= first["crossings_done"], (first, second)
