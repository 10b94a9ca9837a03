"""Lists every prime diagram of a knot up to some size, and makes Reidemeister moves on them.

Crossing c has the ends 4c to 4c + 3, counterclockwise. A shadow lists the end that each end is joined to. If it stands
for a diagram, the even ends go underneath.
"""
import itertools


def turned(end, quarters):
    return end & ~3 | (end + quarters) & 3


def join(shadow, *pairs):
    for a, b in pairs:
        shadow[a], shadow[b] = b, a


def faces(shadow):
    seen = set()
    for end in range(len(shadow)):
        face = []
        while end not in seen:
            seen.add(end)
            face.append(end)
            end = turned(shadow[end], 1)
        if face:
            yield face


def entries(shadow):
    """Follows one component, and returns the ends by which it enters its crossings."""
    found = [0]
    while (end := shadow[turned(found[-1], 2)]) != 0:
        found.append(end)
    return found


def renumbered(shadow, start, way):
    order = [turned(start, way * quarters) for quarters in range(4)]
    for end in order:
        if shadow[end] not in order:
            order += [turned(shadow[end], way * quarters) for quarters in range(4)]
    return tuple(order.index(shadow[end]) for end in order)


def standard_form(shadow):
    """It's the same for shadows that only differ by their numbering, or by a reflection."""
    sides = {end: len(face) for face in faces(shadow) for end in face}
    views = {
        (end, way): [sides[turned(end, way * quarters + (way < 0))] for quarters in range(4)]
        for end in range(len(shadow))
        for way in [1, -1]
    }
    best = max(views.values())
    return min(renumbered(shadow, *start) for start, view in views.items() if view == best)


def pinched(shadow):
    """Yields each shadow that's made by pinching two sides of a face into a new crossing."""
    for face in faces(shadow):
        for a, b in itertools.combinations(face, 2):
            larger = [*shadow, 0, 0, 0, 0]
            join(larger, *enumerate([shadow[b], b, shadow[a], a], len(shadow)))
            yield standard_form(larger)


def prime_shadows(max_crossings):
    """Yields each size from 3, with its knots' shadows. Every prime one is a pinch of a smaller prime link's."""
    links = {(7, 6, 5, 4, 3, 2, 1, 0)}  # the Hopf link's
    for size in range(3, max_crossings + 1):
        links = {larger for shadow in links for larger in pinched(shadow)}
        yield size, [shadow for shadow in sorted(links) if len(entries(shadow)) == 2 * size]


def code_of(shadow, is_switched=None):
    walk = entries(shadow)
    labels = {end: label for label, entry in enumerate(walk) for end in [entry, shadow[entry]]}
    under = [end for end in walk if end % 2 == (is_switched[end // 4] if is_switched else 0)]
    return [[labels[turned(end, quarters)] for quarters in range(4)] for end in under]


def shadow_of(crossings):
    labels = [label for crossing in crossings for label in crossing]
    return [next(at for at, other in enumerate(labels) if other == label and at != end) for end, label in enumerate(labels)]


def codes_over(shadow):
    """Yields one of each diagram and its mirror image, unless two of its strands can be pulled apart."""
    sides = [(face[0], shadow[face[0]]) for face in faces(shadow) if len(face) == 2]
    for is_switched in itertools.product([0], *[[0, 1]] * (len(shadow) // 4 - 1)):
        if all((a + is_switched[a // 4]) % 2 != (b + is_switched[b // 4]) % 2 for a, b in sides):
            yield code_of(shadow, is_switched)


def push_under(shadow, rng):
    """Reidemeister II."""
    a, b = rng.sample(rng.choice([face for face in faces(shadow) if len(face) > 1]), 2)
    new = len(shadow)
    shadow += [0] * 8
    join(shadow, (a, new), (new + 2, new + 6), (new + 4, shadow[a]), (shadow[b], new + 1), (new + 3, new + 5), (new + 7, b))


def slide(shadow, rng):
    """Reidemeister III."""
    triangles = [face for face in faces(shadow) if len(face) == len({end // 4 for end in face}) == 3]
    if movable := [face for face in triangles if any(end % 2 == shadow[end] % 2 for end in face)]:
        sides = [(end, shadow[end]) for end in rng.choice(movable)]
        moved = {turned(near, 2): far for a, b in sides for near, far in [(a, b), (b, a)]}
        outer = [(to, moved.get(shadow[end], shadow[end])) for end, to in moved.items()]
        join(shadow, *outer, *[(turned(a, 2), turned(b, 2)) for a, b in sides])


def shaken(crossings, rng):
    """Returns another diagram of the same knot."""
    shadow = shadow_of(crossings)
    for _ in range(3):
        push_under(shadow, rng)
        for _ in range(10):
            slide(shadow, rng)
    return code_of(shadow)
