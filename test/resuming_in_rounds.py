#!/usr/bin/env python3
"""Checks that resuming gets somewhere when memory is short, with calls that take real time."""
import random

from support.batches import finish_in_rounds
from support.client import Client, running_server, terms
from support.diagrams import torus_knot, torus_terms


def resume_to_the_end(client, crossings):
    reply = client.call("jones", crossings=crossings, time_ms=0)
    handle = reply["handle"]
    for _ in range(2_000):
        reply = client.call("resume", handle=handle, time_ms=5)
        if reply["status"] != "paused":
            return handle, reply
    raise AssertionError(f"stuck at {reply}")


def refused_calculations_give_up_their_room(client):
    for _ in range(2):
        handle, reply = resume_to_the_end(client, torus_knot(11, 12))
        assert reply["reason"] == "too_large"
        assert client.call("resume", handle=handle, time_ms=0).get("reason") == "too_large"
        assert {entry["state"] for entry in client.call("handles")["handles"]} == {"too_large"}
    assert terms(resume_to_the_end(client, torus_knot(9, 10))[1]) == torus_terms(9, 10)


def a_batch_ends(client, time_ms, reorder):
    for reply in finish_in_rounds(client, [torus_knot(9, 10)] * 20, time_ms, reorder):
        assert terms(reply) == torus_terms(9, 10)


def a_batch_with_some_that_are_too_large_ends(client):
    replies = finish_in_rounds(client, [torus_knot(11, 12)] * 4 + [torus_knot(9, 10)] * 10, 20)
    assert [reply["reason"] for reply in replies[:4]] == ["too_large"] * 4
    assert [terms(reply) for reply in replies[4:]] == [torus_terms(9, 10)] * 10


for time_ms in [20, 0]:
    for reorder in [list.sort, random.Random(1).shuffle]:
        with running_server("--memory-mb", "32"):
            a_batch_ends(Client(), time_ms, reorder)

with running_server("--memory-mb", "32"):
    a_batch_with_some_that_are_too_large_ends(Client())

with running_server("--memory-mb", "32"):
    refused_calculations_give_up_their_room(Client())
