#!/usr/bin/env python3
"""Checks that calls stop when their time is up, which takes a real clock."""
import time

from support.client import Client, running_server
from support.diagrams import VERY_SLOW_KNOT


def each_kind_of_call_stops_when_its_time_is_up(client):
    handle = client.call("jones", crossings=VERY_SLOW_KNOT, time_ms=0)["handle"]
    calls = {
        "jones": {"crossings": VERY_SLOW_KNOT},
        "compare": {"left": [], "right": VERY_SLOW_KNOT},
        "resume": {"handle": handle},
    }
    started = time.monotonic()
    for op, fields in calls.items():
        client.send(op, id="10", **fields)  # the default
        client.send(op, id="2", time_ms=2_000, **fields)
    for _ in range(2 * len(calls)):
        reply, seconds = client.receive(), time.monotonic() - started
        assert reply["status"] == "paused" and 0 <= seconds - int(reply["id"]) < 5


with running_server("--memory-mb", "16384"):
    each_kind_of_call_stops_when_its_time_is_up(Client())
