#!/usr/bin/env python3
"""Checks batches whose replies are only read once the last call has been sent."""
from support.knots import Client, running_server, torus_knot

LONG = torus_knot(2, 4999)  # a request of 128 KB, and a reply of 108 KB


def every_reply_is_kept(client, count):
    client.send_batch("simplify", range(count), crossings=LONG, time_ms=600_000)
    for reply in client.receive_batch(range(count)):
        assert reply["status"] == "simplified"
        assert (len(reply["crossings"]), reply["components"], reply["circles"]) == (4999, 1, 0)


with running_server("--memory-mb", "8192"):
    every_reply_is_kept(Client(), 400)
    every_reply_is_kept(Client(), 1_500)
