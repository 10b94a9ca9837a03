#!/usr/bin/env python3
"""Checks batches whose replies are only read once the last call has been sent."""
import select
import time

from support.client import Client, running_server
from support.diagrams import torus_knot

LONG = torus_knot(2, 4999)  # a request of 128 KB, and a reply of 108 KB


def every_reply_is_kept(client, count):
    client.send_batch("simplify", range(count), crossings=LONG, time_ms=600_000)
    for reply in client.receive_batch(range(count)):
        assert reply["status"] == "simplified"
        assert (len(reply["crossings"]), reply["components"], reply["circles"]) == (4999, 1, 0)


def a_bad_line_loses_none_of_the_replies_before_it(client):
    client.send_batch("simplify", range(200), crossings=LONG, time_ms=600_000)
    client.socket.sendall(b"hello\n")
    client.send_batch("simplify", range(200, 500), crossings=LONG)
    assert sum(b'"status":"simplified"' in line for line in client.replies) == 200


def send_far_ahead(client):
    """Asks for 450 MB of replies, each of which is quick."""
    handle = client.call("simplify", crossings=LONG, time_ms=0)["handle"]
    assert client.call("resume", handle=handle, time_ms=600_000)["status"] == "simplified"
    return lambda: client.send_batch("resume", range(4_200), handle=handle)


def a_slow_reader_is_waited_for_however_far_behind(client):
    send_far_ahead(client)()
    for n in range(4_200):
        assert client.replies.readline().startswith(b'{"status":"simplified"')
        if n < 1_500:
            time.sleep(0.01)


def one_that_is_too_far_behind_and_stops_reading_is_dropped(client):
    send_far_ahead(client)()
    poller = select.poll()
    poller.register(client.socket, select.POLLHUP)
    assert poller.poll(120_000)


with running_server("--memory-mb", "8192"):
    every_reply_is_kept(Client(), 400)
    every_reply_is_kept(Client(), 1_500)
    a_bad_line_loses_none_of_the_replies_before_it(Client())
    a_slow_reader_is_waited_for_however_far_behind(Client())
    one_that_is_too_far_behind_and_stops_reading_is_dropped(Client())
