#!/usr/bin/env python3
"""Checks that trivial diagrams don't wait while hundreds of slow ones are simplified."""
from support.knots import Client, running_server, terms, torus_knot, torus_terms

# A second is plenty on an idle machine, but the other scripts run beside this one. Simplifying a
# crowd takes half a minute of four cores.
PATIENCE_MS = 5_000


def a_small_knot_overtakes_from_another_connection():
    with running_server():
        crowd, client = Client(), Client()
        crowd.send_batch("jones", range(900), crossings=torus_knot(70, 71), simplify=True, time_ms=60_000)
        for simplify in [False, True]:
            reply = client.call("jones", crossings=torus_knot(7, 8), simplify=simplify, time_ms=PATIENCE_MS)
            assert reply["status"] == "done" and terms(reply) == torus_terms(7, 8), reply


a_small_knot_overtakes_from_another_connection()
