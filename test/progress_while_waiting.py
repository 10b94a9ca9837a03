#!/usr/bin/env python3
"""Checks that a call which has to wait behind slow ones keeps what it did before it waited."""
from support.client import Client, running_server
from support.diagrams import SLOW_KNOT, torus_knot
from support.slow_calls import start_slow_calls

with running_server("--memory-mb", "8192"):
    slow, client = Client(), Client()
    start_slow_calls(slow, [{"crossings": SLOW_KNOT}] * 100, settle_seconds=20)
    first = client.call("jones", crossings=torus_knot(11, 12), time_ms=300)
    second = client.call("jones", crossings=torus_knot(11, 12), time_ms=5_000)
    if second["status"] != "done":
        assert second["progress_saved"] and second["crossings_done"] >= first["crossings_done"], (first, second)
