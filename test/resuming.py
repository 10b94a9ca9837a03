#!/usr/bin/env python3
"""Checks that resuming gets somewhere when memory is short, with calls that take real time."""
from support.knots import Client, running_server, terms, torus_knot, torus_terms


def resume_to_the_end(client, crossings):
    reply = client.call("jones", crossings=crossings, time_ms=0)
    handle = reply["handle"]
    for _ in range(2_000):
        reply = client.call("resume", handle=handle, time_ms=5)
        if reply["status"] != "paused":
            return handle, reply
    raise AssertionError(f"stuck at {reply}")


def refused_calculations_give_up_their_room(client):
    for _ in range(2):
        handle, reply = resume_to_the_end(client, torus_knot(11, 12))
        assert reply["reason"] == "too_large"
        assert client.call("resume", handle=handle, time_ms=0).get("reason") == "too_large"
        assert {entry["state"] for entry in client.call("handles")["handles"]} == {"too_large"}
    assert terms(resume_to_the_end(client, torus_knot(9, 10))[1]) == torus_terms(9, 10)


with running_server("--memory-mb", "32"):
    refused_calculations_give_up_their_room(Client())
