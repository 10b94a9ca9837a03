#!/usr/bin/env python3
"""Checks the built server's polynomials for diagrams too large for the plain model."""
import random

from support.client import Client, running_server, terms, terms_in_text
from support.diagrams import braid_closure, projection, torus_knot, torus_terms


def every_view_of_a_knot_has_the_same_polynomial(client):
    rng, seen = random.Random(1), set()
    for _ in range(30):
        corners = [[rng.random() for _ in range(3)] for _ in range(rng.randrange(20, 38))]
        views = [projection(corners, axis) for axis in range(3)]
        [polynomial] = {client.call("jones", crossings=v, time_ms=600_000)["jones"] for v in views}
        seen.add(polynomial)
    assert len(seen) > 15


def a_call_that_keeps_running_out_of_time_gets_the_right_polynomial(client):
    reply, pauses = client.call("jones", crossings=torus_knot(10, 11), time_ms=20), 0
    while reply["status"] == "paused":
        reply, pauses = client.call("resume", handle=reply["handle"], time_ms=20), pauses + 1
    assert pauses > 2 and terms(reply) == torus_terms(10, 11)


def huge_coefficients_are_exact(client):
    """The polynomial of a sum of figure-eights is a power of theirs."""
    word, expected = [], {0: 1}
    for i in range(200):
        word += [2 * i + 1, -2 * i - 2] * 2
        powers = range(min(expected) - 2, max(expected) + 3)
        expected = {p: sum(expected.get(p - k, 0) * (1 - k % 2 * 2) for k in range(-2, 3)) for p in powers}
    assert max(expected.values()) > 2**450
    assert terms(client.call("jones", crossings=braid_closure(word), time_ms=600_000)) == expected
    reply = client.call("compare", left=braid_closure(word), right=[], time_ms=600_000)
    assert terms_in_text(reply["left"]) == expected and reply["right"] == "1"
    reply = client.call("compare", left=[], right=braid_closure(word), time_ms=600_000)
    assert terms_in_text(reply["right"]) == expected and reply["verdict"] == "different"


def the_longest_diagram_is_accepted(client):
    longest = torus_knot(3, 2500)
    assert terms(client.call("jones", crossings=longest, time_ms=600_000)) == torus_terms(3, 2500)
    assert client.call("jones", crossings=torus_knot(2, 5001))["reason"] == "bad_request"
    separate_twists = [[2 * i, 2 * i, 2 * i + 1, 2 * i + 1] for i in range(5000)]
    reply = client.call("jones", crossings=separate_twists, time_ms=600_000)
    assert reply["twists_removed"] == 5000 and sum(terms(reply).values()) == (-2) ** 4999


with running_server():
    every_view_of_a_knot_has_the_same_polynomial(Client())
    a_call_that_keeps_running_out_of_time_gets_the_right_polynomial(Client())
    huge_coefficients_are_exact(Client())
    the_longest_diagram_is_accepted(Client())
