"""Diagrams to send the server."""
import itertools


def braid_closure(word):
    """Letter i crosses strands i and i + 1, and -i crosses them the other way."""
    strands = max(map(abs, word)) + 1
    labels, crossings = list(range(strands)), []
    for at, letter in enumerate(word):
        i = abs(letter) - 1
        left, right = labels[i : i + 2]
        new_left, new_right = labels[i : i + 2] = strands + 2 * at, strands + 2 * at + 1
        positive = [right, new_right, new_left, left]
        crossings.append(positive if letter > 0 else positive[3:] + positive[:3])
    joined = {label: i for i, label in enumerate(labels)}
    return [[joined.get(label, label) for label in crossing] for crossing in crossings]


def torus_knot(p, q):
    return braid_closure(list(range(1, p)) * q)


def torus_terms(p, q):
    """Jones's formula: t^((p-1)(q-1)/2) (1 - t^(p+1) - t^(q+1) + t^(p+q)) / (1 - t^2)."""
    quotient = [0] * (p + q + 1)
    for power, coefficient in [(0, 1), (p + 1, -1), (q + 1, -1), (p + q, 1)]:
        for at in range(power, len(quotient), 2):
            quotient[at] += coefficient
    return {(p - 1) * (q - 1) // 2 + at: c for at, c in enumerate(quotient) if c}


def projection(corners, axis):
    """Returns the diagram of a closed polygon in space, as seen along one axis."""
    corners = [corner[axis:] + corner[:axis] for corner in corners]
    edges = [(a, [y - x for x, y in zip(a, b)]) for a, b in zip(corners, corners[1:] + corners[:1])]
    found = []  # how far along the polygon each crossing's under and over strands are, and its sign
    for i, (a, u) in enumerate(edges):
        for j in range(i + 2, len(edges) - (i == 0)):
            b, v = edges[j]
            turn = u[0] * v[1] - u[1] * v[0]
            s = ((b[0] - a[0]) * v[1] - (b[1] - a[1]) * v[0]) / turn
            t = ((b[0] - a[0]) * u[1] - (b[1] - a[1]) * u[0]) / turn
            if 0 < s < 1 and 0 < t < 1:
                is_under = a[2] + s * u[2] < b[2] + t * v[2]
                found.append((i + s, j + t, turn < 0) if is_under else (j + t, i + s, turn > 0))
    places = sorted(place for crossing in found for place in crossing[:2])
    into = {place: label for label, place in enumerate(places)}
    out = {place: (label + 1) % len(places) for place, label in into.items()}
    return [
        [into[under], out[over], out[under], into[over]]
        if is_positive
        else [into[under], into[over], out[under], out[over]]
        for under, over, is_positive in found
    ]


def random_walk(rng, length):
    """Returns the corners of a closed walk with Gaussian steps."""
    steps = [[rng.gauss(0, 1) for _ in range(length)] for _ in range(3)]
    drifts = [sum(axis) / length for axis in steps]
    axes = [itertools.accumulate(step - drift for step in axis) for axis, drift in zip(steps, drifts)]
    return [list(corner) for corner in zip(*axes)]


def long_walks(rng):
    """Returns the diagrams of 20 walks, each of which has about a thousand crossings."""
    return [projection(random_walk(rng, 1_000), 0) for _ in range(20)]


def disguised(word, rounds):
    """Closes w word w^-1, where w is (1 -2 3 ...) * rounds."""
    weave = [i if i % 2 else -i for i in range(1, max(map(abs, word)) + 1)] * rounds
    return braid_closure(weave + word + [-letter for letter in reversed(weave)])


SLOW_KNOT = torus_knot(13, 14)  # 168 crossings, and over half a minute
VERY_SLOW_KNOT = torus_knot(14, 15)  # 195 crossings, and minutes
LARGEST_KNOT = torus_knot(70, 71)  # 4,899 crossings, and too wide ever to finish
