"""A client for the built server, and diagrams to send it."""
import contextlib
import itertools
import json
import os
import re
import socket
import subprocess

PORT = int(os.environ["PORT"])
TERM = r"(-?)(\d+)?\*?(t(?:\^(-?\d+)|\^\((-?\d+)/2\))?)?"


@contextlib.contextmanager
def running_server(*options, **environment):
    command = [os.environ["PROGRAM"], "--listen", f"127.0.0.1:{PORT}", *options]
    server = subprocess.Popen(command, stdout=subprocess.PIPE, env={**os.environ, **environment})
    try:
        assert server.stdout.readline().startswith(b"listening")
        yield server
    finally:
        server.terminate()
        server.wait()


class Client:
    def __init__(self):
        self.socket = socket.create_connection(("127.0.0.1", PORT), timeout=900)
        self.replies = self.socket.makefile("rb")

    def send(self, op, id="call", **fields):
        self.socket.sendall(json.dumps({"op": op, "id": id, **fields}).encode() + b"\n")

    def send_batch(self, op, ids, **fields):
        """Sends the same call under each id, as fast as the server reads."""
        rest = json.dumps({"op": op, **fields})[1:]
        for id in ids:
            self.socket.sendall(f'{{"id":"{id}",{rest}\n'.encode())

    def receive_batch(self, ids):
        """Yields the replies as they come, and checks that there's one for each id."""
        owed = set(map(str, ids))
        while owed:
            reply = self.receive()
            owed.remove(reply["id"])
            yield reply

    def receive(self):
        return json.loads(self.replies.readline())

    def call(self, op, **fields):
        self.send(op, **fields)
        return self.receive()

    def close(self):
        self.replies.close()
        self.socket.close()


def terms(reply):
    """Also checks that the reply's text says the same."""
    listed = {power: int(coefficient) for power, coefficient in reply["terms"]}
    assert terms_in_text(reply["jones"]) == listed
    return listed


def terms_in_text(text):
    found = {}
    for term in text.replace(" - ", " + -").split(" + "):
        sign, digits, t, whole, halves = re.fullmatch(TERM, term).groups()
        power = int(halves) / 2 if halves else int(whole or 1) if t else 0
        assert power not in found
        found[power] = int(sign + (digits or "1"))
    return found


def braid_closure(word):
    """Letter i crosses strands i and i + 1, and -i crosses them the other way."""
    strands = max(map(abs, word)) + 1
    labels, crossings = list(range(strands)), []
    for at, letter in enumerate(word):
        i = abs(letter) - 1
        left, right = labels[i : i + 2]
        new_left, new_right = labels[i : i + 2] = strands + 2 * at, strands + 2 * at + 1
        positive = [right, new_right, new_left, left]
        crossings.append(positive if letter > 0 else positive[3:] + positive[:3])
    joined = {label: i for i, label in enumerate(labels)}
    return [[joined.get(label, label) for label in crossing] for crossing in crossings]


def torus_knot(p, q):
    return braid_closure(list(range(1, p)) * q)


def torus_terms(p, q):
    """Jones's formula: t^((p-1)(q-1)/2) (1 - t^(p+1) - t^(q+1) + t^(p+q)) / (1 - t^2)."""
    quotient = [0] * (p + q + 1)
    for power, coefficient in [(0, 1), (p + 1, -1), (q + 1, -1), (p + q, 1)]:
        for at in range(power, len(quotient), 2):
            quotient[at] += coefficient
    return {(p - 1) * (q - 1) // 2 + at: c for at, c in enumerate(quotient) if c}


def projection(corners, axis):
    """Returns the diagram of a closed polygon in space, as seen along one axis."""
    corners = [corner[axis:] + corner[:axis] for corner in corners]
    edges = [(a, [y - x for x, y in zip(a, b)]) for a, b in zip(corners, corners[1:] + corners[:1])]
    found = []  # how far along the polygon each crossing's under and over strands are, and its sign
    for i, (a, u) in enumerate(edges):
        for j in range(i + 2, len(edges) - (i == 0)):
            b, v = edges[j]
            turn = u[0] * v[1] - u[1] * v[0]
            s = ((b[0] - a[0]) * v[1] - (b[1] - a[1]) * v[0]) / turn
            t = ((b[0] - a[0]) * u[1] - (b[1] - a[1]) * u[0]) / turn
            if 0 < s < 1 and 0 < t < 1:
                is_under = a[2] + s * u[2] < b[2] + t * v[2]
                found.append((i + s, j + t, turn < 0) if is_under else (j + t, i + s, turn > 0))
    places = sorted(place for crossing in found for place in crossing[:2])
    into = {place: label for label, place in enumerate(places)}
    out = {place: (label + 1) % len(places) for place, label in into.items()}
    return [
        [into[under], out[over], out[under], into[over]]
        if is_positive
        else [into[under], into[over], out[under], out[over]]
        for under, over, is_positive in found
    ]


def random_walk(rng, length):
    """Returns the corners of a closed walk with Gaussian steps."""
    steps = [[rng.gauss(0, 1) for _ in range(length)] for _ in range(3)]
    drifts = [sum(axis) / length for axis in steps]
    axes = [itertools.accumulate(step - drift for step in axis) for axis, drift in zip(steps, drifts)]
    return [list(corner) for corner in zip(*axes)]


def disguised(word, rounds):
    """Closes w word w^-1, where w is (1 -2 3 ...) * rounds."""
    weave = [i if i % 2 else -i for i in range(1, max(map(abs, word)) + 1)] * rounds
    return braid_closure(weave + word + [-letter for letter in reversed(weave)])
