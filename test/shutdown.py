#!/usr/bin/env python3
"""Checks that a shutdown refuses the calls that are running, and says why."""
import json

from support.client import AN_HOUR, Client, running_server
from support.diagrams import VERY_SLOW_KNOT, torus_knot


def a_shutdown_answers_every_open_call(client, server):
    client.send_batch("jones", range(20), crossings=VERY_SLOW_KNOT, time_ms=AN_HOUR)
    assert client.call("jones", crossings=[])["status"] == "done"
    server.terminate()
    *replies, goodbye = map(json.loads, client.replies)
    assert sorted(int(reply["id"]) for reply in replies) == list(range(20))
    assert {reply["reason"] for reply in [*replies, goodbye]} == {"shutting_down"}
    assert server.wait() == 0


def a_shutdown_says_so_when_there_is_no_room_for_handles(client, server):
    while client.call("jones", crossings=torus_knot(2, 2001), time_ms=0)["status"] == "paused":
        pass
    client.send("jones", crossings=torus_knot(6, 999), time_ms=AN_HOUR)
    assert client.call("jones", crossings=[])["status"] == "done"
    server.terminate()
    assert client.receive()["reason"] == "shutting_down"


with running_server("--memory-mb", "16384") as server:
    a_shutdown_answers_every_open_call(Client(), server)

with running_server("--memory-mb", "64") as server:
    a_shutdown_says_so_when_there_is_no_room_for_handles(Client(), server)
