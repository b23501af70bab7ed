"""Makes crowded balls, for the scripts beside this."""
import math
import random


def scribble(dice):
    x, y, heading, spots = dice.uniform(-0.5, 0.5), dice.uniform(-0.5, 0.5), 0, []
    for _ in range(200):
        heading += dice.uniform(-0.6, 0.6)
        x, y = x + 0.02 * math.cos(heading), y + 0.02 * math.sin(heading)
        spots.append({name: part / math.hypot(x, y, 1) for name, part in zip("xyz", (x, y, 1))})
    return {"shape": {"line": spots}, "color": "gold", "width": 0.004, "reach": 0.04}


def scribbled(count):
    """A ball of so many scribbles of 200 points, at 120 copies."""
    dice = random.Random(1)
    strokes = [scribble(dice) for _ in range(count)]
    symmetry = {"solid": "icosahedron", "has_mirrors": True}
    return {"symmetry": symmetry, "paper": "midnight", "strokes": strokes}
