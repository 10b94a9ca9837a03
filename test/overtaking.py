#!/usr/bin/env python3
"""Checks that quick diagrams which need more than one slice still overtake very slow ones."""
import select
import time

from support.knots import Client, braid_closure, running_server, terms, torus_knot, torus_terms

AN_HOUR = 3_600_000


def tangled_unknot(strands, rounds):
    """Each strand is pushed over its neighbor again and again, so it's wide but its terms cancel."""
    pushes = [letter for i in range(1, strands) for letter in (i, -i)]
    return braid_closure(pushes * rounds + list(range(1, strands)))


def quick_ones_finish(client):
    assert client.call("jones", crossings=tangled_unknot(12, 12), time_ms=120_000).get("jones") == "1"
    for p, q in [(7, 8), (9, 10), (10, 11), (5, 201)]:
        reply = client.call("jones", crossings=torus_knot(p, q), time_ms=120_000)
        assert reply["status"] == "done" and terms(reply) == torus_terms(p, q), (p, q, reply)
    first = client.call("compare", left=torus_knot(9, 10), right=torus_knot(10, 9), time_ms=0)
    assert client.call("resume", handle=first["handle"], time_ms=120_000)["verdict"] == "inconclusive"


def quick_ones_overtake(slow_diagrams):
    with running_server("--memory-mb", "8192"):
        slow = Client()
        for crossings in slow_diagrams:
            slow.send("jones", crossings=crossings, time_ms=AN_HOUR)
        time.sleep(4)  # so that they've taken their seats
        quick_ones_finish(Client())
        assert select.select([slow.socket], [], [], 0)[0] == [], "a slow call ended first"


# These fill the large seats, and the medium ones as they wait for those.
quick_ones_overtake([torus_knot(13, 14)] * 100)

# These are narrow, so they look quick and fill a lane. But their coefficients are huge.
quick_ones_overtake([braid_closure([1, -2] * 2500)] * 8)
