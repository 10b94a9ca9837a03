#!/usr/bin/env python3
"""Checks that trivial calls don't wait while long results are written out, which takes real time."""
from support.knots import Client, running_server, torus_knot

LOOPS = [[2 * i, 2 * i, 2 * i + 1, 2 * i + 1] for i in range(2500)]  # a reply of megabytes


def trivial_call_overtakes(client, long_call, trivial_call):
    handle = client.call(**long_call, time_ms=0)["handle"]
    result = client.call("resume", handle=handle, time_ms=600_000)
    for _ in range(60):
        client.send("resume", handle=handle)
    client.send(**trivial_call, id="trivial")
    replies = [client.receive() for _ in range(61)]
    assert replies.count(result) == 60
    assert "trivial" in [reply["id"] for reply in replies[:30]]


with running_server("--memory-mb", "8192", STET_CORES="2"):
    trivial_call_overtakes(
        Client(), {"op": "jones", "crossings": LOOPS}, {"op": "jones", "crossings": torus_knot(2, 3)}
    )
