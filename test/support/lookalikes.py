"""Checks that the server gives no small diagram the name of another knot.

It goes by induction on the crossings. A named diagram has to be the knot's one smallest diagram, or else come down by
moves that keep the knot, to a size that has been checked. A diagram that isn't prime is a sum of smaller ones, and has
the product of their polynomials. No named polynomial is such a product, unless the other summands are unknots.
"""
import random

from .client import terms
from .names import BY_POLYNOMIAL, name_field
from .small_diagrams import codes_over, prime_shadows, shaken

# The known numbers of prime, reduced closed curves on a sphere.
SHADOW_COUNTS = {3: 1, 4: 1, 5: 2, 6: 3, 7: 10, 8: 27, 9: 101, 10: 364, 11: 1_610, 12: 7_202}


def replies_to(client, codes):
    for at in range(0, len(codes), 200):
        batch = range(at, min(at + 200, len(codes)))
        for n in batch:
            client.send("jones", id=str(n), crossings=codes[n], simplify=True, time_ms=600_000)
        yield from [(codes[int(reply["id"])], reply) for reply in (client.receive() for _ in batch)]


def comes_down(client, crossings, polynomial):
    rng, size = random.Random(1), len(crossings)
    for _ in range(300):
        moved = shaken(crossings, rng)
        assert client.call("jones", crossings=moved, time_ms=600_000)["jones"] == polynomial
        simplified = client.call("simplify", crossings=moved, time_ms=600_000)["crossings"]
        if len(simplified) < size:
            return True
        if len(simplified) == size:
            crossings = simplified
    return False


def value(polynomial):
    """If one polynomial is a factor of another, so is its value."""
    lowest = min(power for power, _ in polynomial)
    return sum(coefficient * 1_000 ** int(power - lowest) for power, coefficient in polynomial)


def check_names(client, max_crossings):
    seen, smallest = set(), []
    for size, shadows in prime_shadows(max_crossings):
        assert len(shadows) == SHADOW_COUNTS[size]
        for shadow in shadows:
            for crossings, reply in replies_to(client, list(codes_over(shadow))):
                polynomial, name, left = terms(reply), reply.get("knot"), reply["crossings_left"]
                seen.add(frozenset(polynomial.items()))
                assert name == name_field(polynomial, left).get("knot"), crossings
                if name is None or left < size:
                    continue
                if name.lstrip("m").startswith(f"{size}_"):
                    smallest.append(name.lstrip("m"))
                else:
                    assert comes_down(client, crossings, reply["jones"]), (name, crossings)

    assert sorted(smallest) == ["3_1", "4_1", "5_1", "5_2", "6_1", "6_2", "6_3"]
    for factor in seen - {frozenset([(0, 1)])}:
        assert all(value(named) % value(factor) for named in BY_POLYNOMIAL if named != factor), factor
