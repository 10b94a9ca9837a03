#!/usr/bin/env python3
"""Checks that no number of connections takes the server beyond --memory-mb."""
import json
import resource
import select
import socket
import time

from support.client import AN_HOUR, Client
from support.diagrams import LARGEST_KNOT, SLOW_KNOT
from support.floods import flood, server_within_its_memory, trivial_calls_are_answered

_, most_files = resource.getrlimit(resource.RLIMIT_NOFILE)
resource.setrlimit(resource.RLIMIT_NOFILE, (most_files, most_files))


def send_what_fits(clients, text):
    """Sends each the text, until none has taken any more of it for a second."""
    left = {client.socket.fileno(): (client.socket, memoryview(text)) for client in clients}
    poller = select.poll()
    for number in left:
        poller.register(number, select.POLLOUT)
    while left and (ready := poller.poll(1_000)):
        for number, _ in ready:
            sock, rest = left.pop(number)
            if rest := rest[sock.send(rest[: 1 << 16], socket.MSG_DONTWAIT) :]:
                left[number] = sock, rest
            else:
                poller.unregister(number)


def large_comparisons_on_hundreds():
    flood(400, 400, op="compare", left=LARGEST_KNOT, right=LARGEST_KNOT, simplify=True, time_ms=3_000)


def unfinished_lines():
    clients = [Client() for _ in range(400)]
    send_what_fits(clients, b'{"op":"jones",' + b" " * 1_000_000)
    time.sleep(2)
    trivial_calls_are_answered(Client())


def a_thousand_connections_with_batches():
    clients = [Client() for _ in range(1_000)]
    call = json.dumps({"op": "jones", "id": "call", "crossings": SLOW_KNOT, "time_ms": AN_HOUR}).encode() + b"\n"
    send_what_fits(clients, call * 30)
    trivial_calls_are_answered(Client())


def more_connections_than_fit():
    clients = [Client() for _ in range(1_024)]
    for client in clients:
        assert client.call("jones", crossings=[])["jones"] == "1"
    time.sleep(6)
    for _ in range(200):
        clients.append(Client())
        assert clients[-1].call("jones", crossings=[])["jones"] == "1"


for load in [
    large_comparisons_on_hundreds,
    unfinished_lines,
    a_thousand_connections_with_batches,
    more_connections_than_fit,
]:
    with server_within_its_memory(load.__name__):
        load()
