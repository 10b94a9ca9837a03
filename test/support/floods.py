"""Floods a server that has the least memory which README.md makes a promise for."""
import concurrent.futures
import contextlib
import pathlib
import re

from .client import Client, running_server
from .diagrams import torus_knot

LEAST_MB = 256


@contextlib.contextmanager
def server_within_its_memory(name):
    with running_server("--memory-mb", str(LEAST_MB)) as server:
        yield
        status = pathlib.Path(f"/proc/{server.pid}/status").read_text()
        peak_mb = int(re.search(r"VmHWM:\s*(\d+) kB", status)[1]) / 1024
        assert peak_mb <= LEAST_MB, f"{name} took {peak_mb:.0f} MiB"


def trivial_calls_are_answered(client):
    assert client.call("jones", crossings=torus_knot(2, 3))["jones"] == "t + t^3 - t^4"
    assert client.call("jones", crossings=torus_knot(7, 8), time_ms=60_000)["status"] == "done"


def flood(calls, connections, **call):
    """Each connection sends its share of the calls, and only then reads."""
    ids = range(calls // connections)

    def outcomes(client):
        client.send_batch(ids=ids, **call)
        return {reply.get("reason", reply["status"]) for reply in client.receive_batch(ids)}

    clients = [Client() for _ in range(connections)]
    with concurrent.futures.ThreadPoolExecutor(connections) as pool:
        batches = [pool.submit(outcomes, client) for client in clients]
        while concurrent.futures.wait(batches, timeout=1).not_done:
            with contextlib.closing(Client()) as other:
                trivial_calls_are_answered(other)
    for batch in batches:
        assert batch.result() <= {"paused", "too_large", "busy"}, batch.result()
