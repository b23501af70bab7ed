"""The ball's geometry, for the scripts beside this. It's worked out apart from the page's own."""
import itertools
import math


def at(latitude, longitude):
    """Both are in radians. Longitude 0 is at the front, and grows to the right."""
    ring = math.cos(latitude)
    return (ring * math.sin(longitude), math.sin(latitude), ring * math.cos(longitude))


CORNERS = [(0, 1, 0)] + [at(math.asin(-1 / 3), i * math.tau / 3) for i in range(3)]


def blend(weights):
    """The point that's made of so many parts of each of the tetrahedron's corners."""
    point = [sum(weight * part for weight, part in zip(weights, axis)) for axis in zip(*CORNERS)]
    return tuple(part / math.hypot(*point) for part in point)


def turns_of(point):
    """A point's twelve copies. A tetrahedron's turns are the even shuffles of its corners."""
    weights = [sum(a * b for a, b in zip(point, corner)) for corner in CORNERS]
    for order in itertools.permutations(range(4)):
        if sum(a > b for a, b in itertools.combinations(order, 2)) % 2 == 0:
            yield blend([weights[i] for i in order])
