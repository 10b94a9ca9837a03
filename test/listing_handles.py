#!/usr/bin/env python3
"""Checks a listing of more handles than one reply may have."""
from support.client import Client, running_server
from support.diagrams import torus_knot

KNOTS = [torus_knot(6, turns) for turns in range(7, 17)]

with running_server("--memory-mb", "8192"):
    client, first_ids = Client(), {}
    for n in range(1_200):
        reply = client.call("jones", id=f"{n:0200}", crossings=KNOTS[n % 10], time_ms=0)
        first_ids[reply["handle"]] = reply["id"]

    # Forgetting the first thousand shows the rest, which have to come after them.
    listed = []
    for count in [1_200, 200]:
        reply = client.call("handles")
        assert (reply["count"], len(reply["handles"])) == (count, min(count, 1_000))
        listed += reply["handles"]
        for entry in reply["handles"]:
            assert client.call("forget", handle=entry["handle"])["status"] == "forgotten"
    assert listed == sorted(listed, key=lambda entry: (-entry["bytes"], entry["handle"]))
    assert {entry["handle"]: entry["first_id"] for entry in listed} == first_ids
