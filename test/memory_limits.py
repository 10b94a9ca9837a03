#!/usr/bin/env python3
"""Checks the server in a process that has a hard limit on its memory."""
from support.client import AN_HOUR, Client, running_server, terms
from support.diagrams import VERY_SLOW_KNOT, torus_knot, torus_terms


def slow_calls_on_a_small_machine_wait_for_memory(client):
    client.send_batch("jones", range(200), crossings=VERY_SLOW_KNOT, time_ms=3_000)
    outcomes = [reply.get("reason", reply["status"]) for reply in client.receive_batch(range(200))]
    assert set(outcomes) <= {"paused", "too_large"} and outcomes.count("paused") > 100


def a_call_that_runs_out_of_memory_fails_alone(client):
    assert client.call("jones", crossings=VERY_SLOW_KNOT, time_ms=AN_HOUR)["reason"] == "failed"
    assert terms(client.call("jones", crossings=torus_knot(7, 8))) == torus_terms(7, 8)


with running_server(STET_MEMORY="700M"):
    slow_calls_on_a_small_machine_wait_for_memory(Client())

with running_server("--memory-mb", "16384", STET_MEMORY="100M"):
    a_call_that_runs_out_of_memory_fails_alone(Client())
