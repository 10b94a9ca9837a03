#!/usr/bin/env python3
"""Checks that trivial diagrams don't wait while hundreds of slow ones are simplified."""
from support.client import AN_HOUR, Client, running_server, terms
from support.diagrams import LARGEST_KNOT, SLOW_KNOT, disguised, torus_knot, torus_terms

# A second is plenty on an idle machine, but the other scripts run beside this one. Simplifying a
# crowd takes half a minute of four cores.
PATIENCE_MS = 5_000


def a_small_knot_overtakes_from_another_connection():
    with running_server():
        crowd, client = Client(), Client()
        crowd.send_batch("jones", range(900), crossings=LARGEST_KNOT, simplify=True, time_ms=60_000)
        for simplify in [False, True]:
            reply = client.call("jones", crossings=torus_knot(7, 8), simplify=simplify, time_ms=PATIENCE_MS)
            assert reply["status"] == "done" and terms(reply) == torus_terms(7, 8), reply


SLOW_CALLS = [
    {"op": "jones", "crossings": LARGEST_KNOT, "simplify": True},
    {"op": "compare", "left": torus_knot(499, 6), "right": SLOW_KNOT, "simplify": True},
    {"op": "simplify", "crossings": torus_knot(100, 50)},
]
TRIVIAL_CALLS = [
    {"op": "jones", "crossings": torus_knot(7, 8)},
    {"op": "jones", "crossings": torus_knot(5, 101), "simplify": True},
    {"op": "simplify", "crossings": torus_knot(12, 13)},
    {"op": "compare", "left": torus_knot(6, 7), "right": torus_knot(7, 6), "simplify": True},
    {"op": "jones", "crossings": disguised(list(range(1, 16)), 166), "simplify": True},  # 4,995 crossings
]


def every_trivial_call_overtakes(slow_call, other_connections):
    with running_server():
        client = Client()
        alone = [client.call(**call, id=f"trivial {n}") for n, call in enumerate(TRIVIAL_CALLS)]
        crowds = [Client() for _ in range(other_connections)] or [client]
        for crowd in crowds:
            crowd.send_batch(ids=range(400 // len(crowds)), **slow_call, time_ms=AN_HOUR)
        for n, call in enumerate(TRIVIAL_CALLS):
            client.send(**call, id=f"trivial {n}", time_ms=PATIENCE_MS)
        while alone:
            reply = client.receive()
            if reply["id"].startswith("trivial"):
                assert reply in alone, (slow_call["op"], other_connections, reply)
                alone.remove(reply)


for slow_call in SLOW_CALLS:
    for other_connections in [0, 1, 200]:
        every_trivial_call_overtakes(slow_call, other_connections)
a_small_knot_overtakes_from_another_connection()
