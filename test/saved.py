"""Makes balls and settings as the page saves them, for the scripts beside this."""
import math
import random


def plan(diameter=80, strip_count=12, overlap=0, has_caps=False, neck=0):
    """The settings of Unwrap & print, in today's form. true_size.py tries the oldest form too."""
    return {
        "stet_version": 2,
        "size": {"across": diameter},
        "strip_count": strip_count,
        "overlap_halves": 2 * overlap,
        "has_caps": has_caps,
        "neck": neck,
    }


def ball(solid, strokes, has_mirrors):
    symmetry = {"solid": solid, "has_mirrors": has_mirrors}
    return {"symmetry": symmetry, "paper": "midnight", "strokes": strokes}


def stroke(shape, color, width, reach):
    return {"shape": shape, "color": color, "width": width, "reach": reach}


def spot(point):
    return dict(zip("xyz", point))


def dot(center, radius, color="rose"):
    """A dot is two and a half times as wide as its pen. This one isn't snapped."""
    return stroke({"dot": spot(center)}, color, width=2 * radius / 2.5, reach=0)


def scribble(dice):
    x, y, heading, spots = dice.uniform(-0.5, 0.5), dice.uniform(-0.5, 0.5), 0, []
    for _ in range(200):
        heading += dice.uniform(-0.6, 0.6)
        x, y = x + 0.02 * math.cos(heading), y + 0.02 * math.sin(heading)
        spots.append(spot(part / math.hypot(x, y, 1) for part in (x, y, 1)))
    return stroke({"line": spots}, "gold", width=0.004, reach=0.04)


def scribbled(count):
    """A ball of so many scribbles of 200 points, at 120 copies."""
    dice = random.Random(1)
    return ball("icosahedron", [scribble(dice) for _ in range(count)], has_mirrors=True)
