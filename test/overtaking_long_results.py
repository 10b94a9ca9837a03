#!/usr/bin/env python3
"""Checks that trivial calls don't wait while long results are written out, which takes real time."""
from support.client import Client, running_server
from support.diagrams import torus_knot

LOOPS = [[2 * i, 2 * i, 2 * i + 1, 2 * i + 1] for i in range(2500)]  # a reply of megabytes
LONG_CALLS = [
    {"op": "jones", "crossings": LOOPS},
    {"op": "compare", "left": LOOPS, "right": []},
    {"op": "compare", "left": [], "right": LOOPS},
]
TRIVIAL_CALLS = [
    {"op": "jones", "crossings": torus_knot(2, 3)},
    {"op": "jones", "crossings": torus_knot(5, 6)},  # more than one slice
    {"op": "jones", "crossings": [[1, 1, 2, 3]]},
    {"op": "compare", "left": torus_knot(2, 3), "right": []},
]


def trivial_calls_overtake(client, long_call):
    handle = client.call(**long_call, time_ms=0)["handle"]
    result = client.call("resume", handle=handle, time_ms=600_000)
    client.send_batch("resume", [result["id"]] * 60, handle=handle)
    for trivial_call in TRIVIAL_CALLS:
        client.send(**trivial_call, id="trivial")
    replies = [client.receive() for _ in range(60 + len(TRIVIAL_CALLS))]
    assert replies.count(result) == 60
    assert replies[-20:] == [result] * 20, "a trivial call waited for most of the long ones"


with running_server("--memory-mb", "8192", STET_CORES="2"):
    for long_call in LONG_CALLS:
        trivial_calls_overtake(Client(), long_call)
