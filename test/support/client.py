"""Starts the built server, calls it, and reads the polynomials in its replies."""
import contextlib
import json
import os
import re
import socket
import subprocess

PORT = int(os.environ["PORT"])
AN_HOUR = 3_600_000
TERM = r"(-?)(\d+)?\*?(t(?:\^(-?\d+)|\^\((-?\d+)/2\))?)?"


@contextlib.contextmanager
def running_server(*options, **environment):
    command = [os.environ["PROGRAM"], "--listen", f"127.0.0.1:{PORT}", *options]
    server = subprocess.Popen(command, stdout=subprocess.PIPE, env={**os.environ, **environment})
    try:
        assert server.stdout.readline().startswith(b"listening")
        yield server
    finally:
        server.terminate()
        server.wait()


class Client:
    def __init__(self):
        self.socket = socket.create_connection(("127.0.0.1", PORT), timeout=900)
        self.replies = self.socket.makefile("rb")

    def send(self, op, id="call", **fields):
        self.socket.sendall(json.dumps({"op": op, "id": id, **fields}).encode() + b"\n")

    def send_batch(self, op, ids, **fields):
        """Sends the same call under each id, as fast as the server reads."""
        rest = json.dumps({"op": op, **fields})[1:]
        for id in ids:
            self.socket.sendall(f'{{"id":"{id}",{rest}\n'.encode())

    def receive_batch(self, ids):
        """Yields the replies as they come, and checks that there's one for each id."""
        owed = set(map(str, ids))
        while owed:
            reply = self.receive()
            owed.remove(reply["id"])
            yield reply

    def receive(self):
        return json.loads(self.replies.readline())

    def call(self, op, **fields):
        self.send(op, **fields)
        return self.receive()

    def close(self):
        self.replies.close()
        self.socket.close()


def terms(reply):
    """Also checks that the reply's text says the same."""
    listed = {power: int(coefficient) for power, coefficient in reply["terms"]}
    assert terms_in_text(reply["jones"]) == listed
    return listed


def terms_in_text(text):
    found = {}
    for term in text.replace(" - ", " + -").split(" + "):
        sign, digits, t, whole, halves = re.fullmatch(TERM, term).groups()
        power = int(halves) / 2 if halves else int(whole or 1) if t else 0
        assert power not in found
        found[power] = int(sign + (digits or "1"))
    return found
