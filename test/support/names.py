"""The names that README.md promises, with the mirror images worked out."""
from .client import terms_in_text

# Each knot's polynomial, and the most crossings that may be left if it's to be named.
SMALL_KNOTS = {
    "0_1": ("1", 12),
    "3_1": ("t + t^3 - t^4", 12),
    "4_1": ("t^-2 - t^-1 + 1 - t + t^2", 10),
    "5_1": ("t^2 + t^4 - t^5 + t^6 - t^7", 9),
    "5_2": ("t - t^2 + 2*t^3 - t^4 + t^5 - t^6", 10),
    "6_1": ("t^-2 - t^-1 + 2 - 2*t + t^2 - t^3 + t^4", 12),
    "6_2": ("t^-1 - 1 + 2*t - 2*t^2 + 2*t^3 - 2*t^4 + t^5", 11),
    "6_3": ("-t^-3 + 2*t^-2 - 2*t^-1 + 3 - 2*t + 2*t^2 - t^3", 12),
}

# A knot that's its own mirror image comes second, and so loses the m.
BY_POLYNOMIAL = {
    frozenset((sign * power, c) for power, c in terms_in_text(text).items()): (prefix + name, limit)
    for sign, prefix in [(-1, "m"), (1, "")]
    for name, (text, limit) in SMALL_KNOTS.items()
}


def name_field(terms, crossings_left):
    """Returns what a reply should have about the knot's name, which may be nothing."""
    name, limit = BY_POLYNOMIAL.get(frozenset(terms.items()), (None, -1))
    return {"knot": name} if crossings_left <= limit else {}
