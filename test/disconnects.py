#!/usr/bin/env python3
"""Checks what happens when a client closes its side of a real socket, or all of it."""
import json
import socket

from support.client import AN_HOUR, Client, running_server, terms
from support.diagrams import VERY_SLOW_KNOT, torus_knot, torus_terms
from support.slow_calls import start_slow_calls


def a_client_that_has_finished_sending_gets_its_replies(client):
    client.send("jones", crossings=VERY_SLOW_KNOT, time_ms=3_000)
    client.socket.sendall(b'{"op":"jones","id":"no newline","crossings":[]}')
    client.socket.shutdown(socket.SHUT_WR)
    assert [json.loads(line)["status"] for line in client.replies] == ["done", "paused"]


def a_client_that_leaves_frees_its_seats_and_keeps_its_progress(leaver, client):
    first = client.call("jones", crossings=VERY_SLOW_KNOT, time_ms=0)
    leaver.send("resume", handle=first["handle"], time_ms=AN_HOUR)
    start_slow_calls(leaver, [{"crossings": VERY_SLOW_KNOT}] * 100, settle_seconds=3)
    leaver.close()
    reply = client.call("jones", crossings=torus_knot(11, 12), time_ms=300_000)
    assert terms(reply) == torus_terms(11, 12)
    later = client.call("resume", handle=first["handle"], time_ms=0)
    assert later["crossings_done"] > first["crossings_done"] + 5


with running_server("--memory-mb", "16384"):
    a_client_that_has_finished_sending_gets_its_replies(Client())
    a_client_that_leaves_frees_its_seats_and_keeps_its_progress(Client(), Client())
