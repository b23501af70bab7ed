#!/usr/bin/env python3
"""Draws belts with the mouse, prints them to PDF, and measures the middles of their lines.

The ball is a tetrahedron's of 80 mm, in 12 strips, and the line is 0.64 mm wide.
"""
import cmath
import itertools
import math

from browser import LETTER, open_page
from printer import MIDNIGHT, ROSE, cut_out
from saved import ball, plan, spot, stroke

RADIUS, TILT = 40, 0.3
PITCH = math.tau * RADIUS / 12


def print_pieces(page):
    return list(cut_out(page.print_to_pdf(), LETTER))


def draw(page, latitudes, buttons=(), **settings):
    """Drags the Ring from the top pole through these latitudes, down the front, and prints it."""
    page.visit(plan=plan(**settings), design=ball("tetrahedron", [], has_mirrors=True))
    for name in ["Ring", *buttons]:
        page.click(name)
    places = [page.pixel_of((0, math.sin(math.radians(it) - TILT))) for it in [90, *latitudes]]
    page.step("mouse", "down", places[0])
    for place in places[1:]:
        page.step("mouse", "move", place)
    page.step("mouse", "up", places[-1])
    page.settle()
    assert page.tally() == "1 stroke, 4 copies"
    return print_pieces(page)


def on_strip(piece, position, share, height):
    """The color at a share of the way across one of a piece's strips, at a height above the equator."""
    x = PITCH * (position + 0.5 + (share - 0.5) * math.cos(height / RADIUS))

    # Chromium's PDF is a hair under its true size, which is enough to miss the edge of a strip.
    scale = piece.size.real / (PITCH + 2 if piece.tag else 12 * PITCH)
    assert abs(scale - 1) < 0.001, f"A piece is {piece.size.real} mm wide."
    return piece.color_at(complex(x * scale, piece.size.imag / 2 + height * scale))


def middles(color_at, start, end, step=0.04):
    """The middle of each run of ink on a walk."""
    walk = [start + step * (i + 0.5) for i in range(round((end - start) / step))]
    runs = [list(run) for color, run in itertools.groupby(walk, color_at) if color == ROSE]
    return [(run[0] + run[-1]) / 2 for run in runs]


def are_near(found, wanted):
    return len(found) == len(wanted) and all(abs(a - b) < 0.1 for a, b in zip(found, wanted))


def check_level(joined, height):
    """The tetrahedron's other three rings keep clear of this line at the middle of a strip."""
    for position in range(12):
        found = middles(lambda y: on_strip(joined, position, 0.5, y), height - 1, height + 1)
        assert are_near(found, [height]), f"Strip {position + 1} has lines at {found}, not {height}."


def check_unbroken(piece):
    """The equator has ink from one side of the piece to the other, for the line's whole width."""
    for x, y in itertools.product(range(round(piece.size.real * 10)), [-0.3, 0, 0.3]):
        place = complex(x / 10 + 0.013, piece.size.imag / 2 + y)
        assert piece.color_at(place) == ROSE, f"The belt has a break or a step at {place}."


def check_seam(joined):
    for position, share in [(5, 0.999), (6, 0.001)]:
        found = middles(lambda y: on_strip(joined, position, share, y), -62, 62)
        assert are_near(found, [-38.2, 0, 49.2]), f"Strip {position + 1} has lines at {found}."


def check_halves(strips):
    """Once they're glued, each slanting belt is a quarter turn from its corner all the way round."""
    for corner, degrees in itertools.product([0, 120, 240], range(360)):
        longitude = math.radians(degrees + 0.5)
        latitude = math.atan(math.sqrt(8) * math.cos(longitude - math.pi - math.radians(corner)))
        if abs(latitude) < math.radians(70):
            color = on_strip(strips[degrees // 30], 0, (degrees % 30 + 0.5) / 30, latitude * RADIUS)
            assert color == ROSE, f"A belt is missing at {degrees} degrees from the back."


def check_cap(cap):
    def color_at(distance, angle):
        return cap.color_at(cap.size / 2 + cmath.rect(distance, angle))

    # The walk round begins between two belts.
    start = math.pi / 6 if color_at(13.6, math.pi / 2) == ROSE else math.pi / 2
    angles = middles(lambda it: color_at(13.6, it), start, start + math.tau, step=0.005)
    assert len(angles) == 3, f"A cap has belts at {angles}."
    for angle in angles:
        found = middles(lambda it: color_at(it, angle), 0, 14)
        assert are_near(found, [13.6]), f"A belt comes within {found} mm of a cap's center."
    inside = itertools.product([4, 8, 12, 13.2], range(126))
    assert all(color_at(distance, step / 20) == MIDNIGHT for distance, step in inside)


def check_covered(joined):
    for position, share, y in itertools.product(range(12), [0.01, 0.3, 0.7, 0.99], range(-62, 63)):
        assert on_strip(joined, position, share, y + 0.01) == ROSE, f"Strip {position + 1} is bare."


with open_page() as page:
    (belted,) = draw(page, [4])
    check_level(belted, 0)
    check_unbroken(belted)
    check_seam(belted)
    assert draw(page, [-30])[0].shapes == belted.shapes, "A longer drag gives another belt."
    check_level(*draw(page, [6]), 4.2)
    check_level(*draw(page, [0, 45]), 31.4)
    check_covered(*draw(page, [4], buttons=["Fill"]))

    *strips, top, bottom = draw(page, [4], overlap=2, has_caps=True)
    assert len(strips) == 12
    for strip in strips:
        check_unbroken(strip)
    check_halves(strips)
    check_cap(top)
    check_cap(bottom)

    # This is the largest ring that could be saved before there were belts.
    ring = stroke({"ring": [spot((0, 1, 0)), 1.45]}, "rose", width=0.016, reach=0.04)
    page.visit(plan=plan(), design=ball("tetrahedron", [ring], has_mirrors=True))
    check_level(*print_pieces(page), 4.8)
