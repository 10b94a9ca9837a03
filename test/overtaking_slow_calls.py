#!/usr/bin/env python3
"""Checks that quick diagrams which need more than one slice still overtake very slow ones."""
import random

from support.client import Client, running_server, terms
from support.diagrams import SLOW_KNOT, braid_closure, projection, torus_knot, torus_terms
from support.slow_calls import check_none_has_ended, start_slow_calls


def tangled_unknot(strands, rounds):
    """Each strand is pushed over its neighbor again and again, so it's wide but its terms cancel."""
    pushes = [letter for i in range(1, strands) for letter in (i, -i)]
    return braid_closure(pushes * rounds + list(range(1, strands)))


def drawn_diagrams(rng):
    for _ in range(8):
        strands = rng.randrange(6, 16)
        word = [rng.choice([1, -1]) * rng.randrange(1, strands) for _ in range(rng.randrange(50, 150))]
        yield braid_closure(word * 2)
        yield braid_closure(word + [-letter for letter in reversed(word)])
        yield tangled_unknot(rng.randrange(11, 15), rng.randrange(9, 15))
        yield projection([[rng.random() for _ in range(3)] for _ in range(rng.randrange(40, 52))], 0)


def quick_ones_among(diagrams):
    """Judges them by running them alone, in as much memory as a lane has in quick_ones_overtake."""
    with running_server("--memory-mb", "256"):
        client = Client()
        replies = [(crossings, client.call("jones", crossings=crossings, time_ms=200)) for crossings in diagrams]
    return [(crossings, reply) for crossings, reply in replies if reply["status"] == "done"]


def quick_ones_finish(client, drawn):
    for crossings, reply_when_alone in drawn:
        assert client.call("jones", crossings=crossings, time_ms=120_000) == reply_when_alone
    assert client.call("jones", crossings=tangled_unknot(12, 12), time_ms=120_000).get("jones") == "1"
    for p, q in [(7, 8), (9, 10), (10, 11), (5, 201)]:
        reply = client.call("jones", crossings=torus_knot(p, q), time_ms=120_000)
        assert reply["status"] == "done" and terms(reply) == torus_terms(p, q), (p, q, reply)
    first = client.call("compare", left=torus_knot(9, 10), right=torus_knot(10, 9), time_ms=0)
    assert client.call("resume", handle=first["handle"], time_ms=120_000)["verdict"] == "inconclusive"
    first = client.call("jones", crossings=tangled_unknot(12, 12), time_ms=0)
    assert client.call("resume", handle=first["handle"], time_ms=120_000).get("jones") == "1"


def quick_ones_overtake(slow_diagrams, drawn):
    with running_server("--memory-mb", "8192"):
        slow = Client()
        start_slow_calls(slow, [{"crossings": crossings} for crossings in slow_diagrams])
        quick_ones_finish(Client(), drawn)
        check_none_has_ended(slow)


drawn = quick_ones_among(drawn_diagrams(random.Random(1)))
assert drawn

# These fill the large seats, and the medium ones as they wait for those.
quick_ones_overtake([SLOW_KNOT] * 100, drawn)

# These are narrow, so they look quick and fill a lane. But their coefficients are huge.
quick_ones_overtake([braid_closure([1, -2] * 2500)] * 8, drawn)
