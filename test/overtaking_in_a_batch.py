#!/usr/bin/env python3
"""Checks that the trivial diagrams in a batch come back before its slow ones."""
import time

from support.client import Client, running_server
from support.diagrams import VERY_SLOW_KNOT, torus_knot


def trivial_diagrams_overtake_hundreds_of_slow_ones(client):
    started = time.monotonic()
    for n in range(400):
        crossings = torus_knot(2, 3) if n % 2 else VERY_SLOW_KNOT
        client.send("jones", id=str(n), crossings=crossings, time_ms=10_000)
    replies = [client.receive() for _ in range(400)]
    assert [reply["status"] for reply in replies] == ["done"] * 200 + ["paused"] * 200
    assert sorted(int(reply["id"]) for reply in replies) == list(range(400))
    assert 10 <= time.monotonic() - started < 20
    for handle in {reply["handle"] for reply in replies[200:]}:
        assert client.call("forget", handle=handle)["status"] == "forgotten"


with running_server("--memory-mb", "16384"):
    trivial_diagrams_overtake_hundreds_of_slow_ones(Client())
