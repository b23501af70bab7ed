#!/usr/bin/env python3
"""Prints a ball of twelve dots, glues the PDF's strips back together, and looks for the dots.

It goes only by what's on the paper: a strip's number says where it goes, and which end is up. The
dots aren't their own mirror image, so a flipped, shuffled or misnumbered sheet doesn't pass.
"""
import math

from globe import at, blend, turns_of
from printer import ROSE, check_numbers, joined_strips, print_to_pdf
from saved import ball, dot, plan

DOT_CENTER, DOT_RADIUS = blend([0, 3, 7, 13]), 0.125


def inked_strips(pdf, radius, count):
    """Each strip's label, and its ink's corners in radii from its middle, with the label on top."""
    for strip in joined_strips(pdf):
        ink = [corner for shape in strip.shapes if shape.color == ROSE for corner in shape.corners]
        right = strip.label.right / abs(strip.label.right)
        places = ((corner - strip.middle) / right / radius for corner in ink)
        yield strip.label, [place for place in places if abs(place.real) < math.pi / count]


def check(diameter, count):
    centers, radius = list(turns_of(DOT_CENTER)), diameter / 2
    design = ball("tetrahedron", [dot(DOT_CENTER, DOT_RADIUS)], has_mirrors=False)
    pdf = print_to_pdf(plan=plan(diameter, count), design=design)
    strips = list(inked_strips(pdf, radius, count))
    check_numbers([label for label, _ in strips], count)

    rims = {center: [] for center in centers}
    for i, (_, places) in enumerate(strips):
        for place in places:
            longitude = math.tau * (i + 0.5) / count - math.pi + place.real / math.cos(place.imag)
            point = at(place.imag, longitude)
            center = min(centers, key=lambda it: math.dist(it, point))
            outside = (math.dist(center, point) - DOT_RADIUS) * radius
            assert outside < 0.1, f"Strip {i + 1} has ink {outside:.1f} mm from any dot."
            if outside > -0.1:
                rims[center].append(point)

    # A dot is whole if each point of its rim has another across from it.
    for center, rim in rims.items():
        spans = [max(math.dist(point, other) for other in rim) for point in rim]
        assert min(spans, default=0) > 1.96 * DOT_RADIUS, f"The dot at {center} isn't whole."


# These take one sideways sheet, two sideways sheets and three upright ones.
check(80, 12)
check(100, 24)
check(150, 16)
