#!/usr/bin/env python3
"""Checks that huge diagrams which simplify to small ones are quick, alone and behind slow calls."""
import random

from support.client import Client, running_server, terms
from support.diagrams import SLOW_KNOT, disguised, long_walks, torus_terms
from support.slow_calls import check_none_has_ended, start_slow_calls

WALKS = long_walks(random.Random(1))


def huge_diagrams_that_come_down_are_quick(client):
    for crossings in WALKS:
        client.send("jones", crossings=crossings, simplify=True)
    for reply in [client.receive() for _ in WALKS]:
        assert reply["status"] == "done" and reply["crossings_left"] < 150, reply
    unknot = disguised(list(range(1, 16)), 166)
    assert client.call("simplify", crossings=unknot)["crossings"] == []
    assert client.call("jones", crossings=disguised([-1, -1, -1, *range(2, 16)], 166), simplify=True)["knot"] == "m3_1"
    assert client.call("compare", left=unknot, right=unknot, simplify=True)["verdict"] == "inconclusive"
    reply = client.call("jones", crossings=disguised(list(range(1, 9)) * 10, 30), simplify=True, time_ms=120_000)
    assert terms(reply) == torus_terms(9, 10) and reply["crossings_left"] < 100


with running_server("--memory-mb", "8192"):
    huge_diagrams_that_come_down_are_quick(Client())

    slow = Client()
    start_slow_calls(slow, [{"crossings": SLOW_KNOT, "simplify": n % 2 == 0} for n in range(100)])
    huge_diagrams_that_come_down_are_quick(Client())
    check_none_has_ended(slow)
