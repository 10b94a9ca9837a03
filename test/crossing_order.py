#!/usr/bin/env python3
"""Checks that long, narrow diagrams are done in the default time, however they're written."""
import random

from support.client import Client, running_server, terms
from support.diagrams import torus_knot, torus_terms


def shuffled(crossings, seed):
    listed = list(crossings)
    random.Random(seed).shuffle(listed)
    return listed


def numbered_along_strand(crossings, start):
    """All the crossings have to be right-handed."""
    following = {a: c for a, _, c, _ in crossings} | {d: b for _, b, _, d in crossings}
    numbers, label = {}, start
    while label not in numbers:
        numbers[label], label = len(numbers) + 1, following[label]
    return sorted(([numbers[label] for label in crossing] for crossing in crossings), key=min)


def moved(crossings, by):
    return [[label + by for label in crossing] for crossing in crossings]


def polynomial(client, crossings):
    reply = client.call("jones", crossings=crossings)
    assert reply["status"] == "done", reply
    return terms(reply)


with running_server("--memory-mb", "16384"):
    client = Client()
    assert polynomial(client, shuffled(torus_knot(201, 7), 0)) == torus_terms(201, 7)

    first, second = torus_knot(31, 7), moved(torus_knot(31, 7), 1_000)
    assert polynomial(client, shuffled(first, 0) + shuffled(second, 9)) == polynomial(client, first + second)

    long = torus_knot(499, 6)
    for seed in range(21):
        assert polynomial(client, shuffled(long, seed)) == torus_terms(499, 6), seed
    for crossing in random.Random(1).sample(long, 20):
        assert polynomial(client, numbered_along_strand(long, crossing[0])) == torus_terms(499, 6), crossing
