#!/usr/bin/env python3
"""Checks what depends on real time and real sockets, which the simulated tests can't show."""
import json
import socket
import time

from support.client import AN_HOUR, Client, running_server, terms
from support.diagrams import VERY_SLOW_KNOT, torus_knot, torus_terms


def trivial_diagrams_overtake_hundreds_of_slow_ones(client):
    started = time.monotonic()
    for n in range(400):
        crossings = torus_knot(2, 3) if n % 2 else VERY_SLOW_KNOT
        client.send("jones", id=str(n), crossings=crossings, time_ms=10_000)
    replies = [client.receive() for _ in range(400)]
    assert [reply["status"] for reply in replies] == ["done"] * 200 + ["paused"] * 200
    assert sorted(int(reply["id"]) for reply in replies) == list(range(400))
    assert 10 <= time.monotonic() - started < 20
    for handle in {reply["handle"] for reply in replies[200:]}:
        assert client.call("forget", handle=handle)["status"] == "forgotten"


def each_kind_of_call_stops_when_its_time_is_up(client):
    handle = client.call("jones", crossings=VERY_SLOW_KNOT, time_ms=0)["handle"]
    calls = {
        "jones": {"crossings": VERY_SLOW_KNOT},
        "compare": {"left": [], "right": VERY_SLOW_KNOT},
        "resume": {"handle": handle},
    }
    started = time.monotonic()
    for op, fields in calls.items():
        client.send(op, id="10", **fields)  # the default
        client.send(op, id="2", time_ms=2_000, **fields)
    for _ in range(2 * len(calls)):
        reply, seconds = client.receive(), time.monotonic() - started
        assert reply["status"] == "paused" and 0 <= seconds - int(reply["id"]) < 5


def a_client_that_has_finished_sending_gets_its_replies(client):
    client.send("jones", crossings=VERY_SLOW_KNOT, time_ms=3_000)
    client.socket.sendall(b'{"op":"jones","id":"no newline","crossings":[]}')
    client.socket.shutdown(socket.SHUT_WR)
    assert [json.loads(line)["status"] for line in client.replies] == ["done", "paused"]


def a_client_that_leaves_frees_its_seats_and_keeps_its_progress(leaver, client):
    first = client.call("jones", crossings=VERY_SLOW_KNOT, time_ms=0)
    leaver.send("resume", handle=first["handle"], time_ms=AN_HOUR)
    for _ in range(100):
        leaver.send("jones", crossings=VERY_SLOW_KNOT, time_ms=AN_HOUR)
    time.sleep(3)
    leaver.close()
    reply = client.call("jones", crossings=torus_knot(11, 12), time_ms=300_000)
    assert terms(reply) == torus_terms(11, 12)
    later = client.call("resume", handle=first["handle"], time_ms=0)
    assert later["crossings_done"] > first["crossings_done"] + 5


def a_shutdown_answers_every_open_call(client, server):
    for n in range(20):
        client.send("jones", id=str(n), crossings=VERY_SLOW_KNOT, time_ms=AN_HOUR)
    assert client.call("jones", crossings=[])["status"] == "done"
    server.terminate()
    *replies, goodbye = map(json.loads, client.replies)
    assert sorted(int(reply["id"]) for reply in replies) == list(range(20))
    assert {reply["reason"] for reply in [*replies, goodbye]} == {"shutting_down"}
    assert server.wait() == 0


def a_shutdown_says_so_when_there_is_no_room_for_handles(client, server):
    while client.call("jones", crossings=torus_knot(2, 2001), time_ms=0)["status"] == "paused":
        pass
    client.send("jones", crossings=torus_knot(6, 999), time_ms=AN_HOUR)
    assert client.call("jones", crossings=[])["status"] == "done"
    server.terminate()
    assert client.receive()["reason"] == "shutting_down"


def slow_calls_on_a_small_machine_wait_for_memory(client):
    for n in range(200):
        client.send("jones", id=str(n), crossings=VERY_SLOW_KNOT, time_ms=3_000)
    outcomes = [reply.get("reason", reply["status"]) for reply in (client.receive() for _ in range(200))]
    assert set(outcomes) <= {"paused", "too_large"} and outcomes.count("paused") > 100


def a_call_that_runs_out_of_memory_fails_alone(client):
    assert client.call("jones", crossings=VERY_SLOW_KNOT, time_ms=AN_HOUR)["reason"] == "failed"
    assert terms(client.call("jones", crossings=torus_knot(7, 8))) == torus_terms(7, 8)


with running_server("--memory-mb", "16384", STET_MEMORY="100M"):
    a_call_that_runs_out_of_memory_fails_alone(Client())

with running_server("--memory-mb", "64") as server:
    a_shutdown_says_so_when_there_is_no_room_for_handles(Client(), server)

with running_server(STET_MEMORY="700M"):
    slow_calls_on_a_small_machine_wait_for_memory(Client())

with running_server("--memory-mb", "16384") as server:
    trivial_diagrams_overtake_hundreds_of_slow_ones(Client())
    each_kind_of_call_stops_when_its_time_is_up(Client())
    a_client_that_has_finished_sending_gets_its_replies(Client())
    a_client_that_leaves_frees_its_seats_and_keeps_its_progress(Client(), Client())
    a_shutdown_answers_every_open_call(Client(), server)
