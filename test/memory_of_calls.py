#!/usr/bin/env python3
"""Checks that calls which wait don't take the server beyond --memory-mb."""
import contextlib
import time

from support.client import AN_HOUR, Client
from support.diagrams import LARGEST_KNOT, SLOW_KNOT, torus_knot
from support.floods import flood, server_within_its_memory

LONG = torus_knot(9, 501)


def large_calls_on_one_connection():
    flood(900, 1, op="jones", crossings=LARGEST_KNOT, time_ms=3_000)


def thousands_of_calls_with_few_crossings():
    flood(3_000, 30, op="jones", crossings=SLOW_KNOT, time_ms=3_000)


def batches_that_are_dropped():
    """They fill the room for slow calls, which holds 37 of these, and have to give it back."""
    ids = range(10)

    def send_batches(count, time_ms):
        clients = [Client() for _ in range(count)]
        for client in clients:
            client.send_batch("jones", ids, crossings=LONG, time_ms=time_ms)
        return clients

    clients = send_batches(8, AN_HOUR)
    while clients[-1].receive()["reason"] != "busy":
        pass
    for client in clients:
        client.close()
    time.sleep(5)
    for client in send_batches(3, 1_000):
        assert all(reply.get("reason") != "busy" for reply in client.receive_batch(ids))


def resumes_of_forgotten_handles():
    """Each holds on to megabytes of work, unless it puts that down while it waits."""
    with contextlib.closing(Client()) as client, contextlib.closing(Client()) as waiter:
        for crossings in [LONG] * 4 + [SLOW_KNOT] * 20:  # The first few take the seats.
            reply = client.call("jones", crossings=crossings, time_ms=0)
            while client.call("handles")["handles"][0]["bytes"] < (12 << 20 if crossings is SLOW_KNOT else 2 << 20):
                client.call("resume", handle=reply["handle"], time_ms=0)
            waiter.send("resume", handle=reply["handle"], time_ms=AN_HOUR)
            time.sleep(0.1)
            client.call("forget", handle=reply["handle"])


def resumes_of_one_handle():
    handle = Client().call("jones", crossings=torus_knot(9, 301), time_ms=0)["handle"]
    flood(3_000, 30, op="resume", handle=handle, time_ms=3_000)


for load in [
    large_calls_on_one_connection,
    thousands_of_calls_with_few_crossings,
    batches_that_are_dropped,
    resumes_of_forgotten_handles,
    resumes_of_one_handle,
]:
    with server_within_its_memory(load.__name__):
        load()
