#!/usr/bin/env python3
"""Checks simplifying on diagrams of real size."""
import random

from support.client import Client, running_server, terms
from support.diagrams import LARGEST_KNOT, braid_closure, long_walks, projection, random_walk, torus_knot
from support.names import name_field
from support.shortenings import has_shortening

rng = random.Random(1)
WALKS = long_walks(rng)


def random_braid(strands, length):
    return braid_closure([rng.choice([1, -1]) * rng.randrange(1, strands) for _ in range(length)])


def simplified(client, crossings):
    reply = client.call("simplify", crossings=crossings, time_ms=600_000)
    labels = sorted(label for crossing in reply["crossings"] for label in crossing)
    assert labels == sorted(2 * list(range(1, 2 * len(reply["crossings"]) + 1)))
    assert len(reply["crossings"]) <= len(crossings) and not has_shortening(reply["crossings"])
    return {"crossings": reply["crossings"], "circles": reply["circles"]}


def simplifying_keeps_the_polynomial(client):
    polygons = [projection(random_walk(rng, rng.randrange(20, 150)), 0) for _ in range(150)]
    for crossings in polygons + [random_braid(rng.randrange(3, 8), 100) for _ in range(150)]:
        plain, smaller = client.call("jones", crossings=crossings, time_ms=600_000), simplified(client, crossings)
        again = client.call("jones", **smaller, time_ms=600_000)
        assert (again["terms"], again["components"]) == (plain["terms"], plain["components"])
        first = client.call("jones", crossings=crossings, simplify=True, time_ms=600_000)
        left = len(smaller["crossings"])
        assert first == {**plain, "crossings_left": left, **name_field(terms(plain), left)}


def every_view_of_a_long_walk_has_the_same_polynomial(client):
    for _ in range(5):
        corners = random_walk(rng, 700)
        views = [projection(corners, axis) for axis in range(3)]
        assert len({client.call("jones", crossings=view, simplify=True)["jones"] for view in views}) == 1


def the_largest_diagrams_are_simplified(client):
    assert has_shortening(torus_knot(50, 10)) and has_shortening(WALKS[0])
    for crossings in [random_braid(30, 5_000), LARGEST_KNOT, torus_knot(50, 102), *WALKS]:
        smaller = simplified(client, crossings)
        again = client.call("simplify", **smaller, time_ms=600_000)
        assert (len(again["crossings"]), again["circles"]) == (len(smaller["crossings"]), smaller["circles"])
    assert simplified(client, torus_knot(5_001, 1)) == {"crossings": [], "circles": 1}
    assert simplified(client, braid_closure([1, -1] * 2_500)) == {"crossings": [], "circles": 2}
    assert client.call("simplify", crossings=[], circles=5_000)["components"] == 5_000
    assert sum(terms(client.call("jones", crossings=[], circles=5_000, time_ms=600_000)).values()) == (-2) ** 4999


with running_server("--memory-mb", "8192"):
    simplifying_keeps_the_polynomial(Client())
    every_view_of_a_long_walk_has_the_same_polynomial(Client())
    the_largest_diagrams_are_simplified(Client())
