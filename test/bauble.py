#!/usr/bin/env python3
"""Prints loose strips and caps to PDF, measures each piece, and glues them all onto a ball.

It goes only by what's on the paper. The ball has dots of several sizes round both poles and along the
equator, which aren't their own mirror image.
"""
import cmath
import math
import re

from browser import A4, LETTER, open_page
from globe import at, turns_of
from printer import MIDNIGHT, MM_PER_POINT, ROSE, WHITE, check_numbers, cut_out
from saved import ball, dot, plan

# A latitude, a longitude and a radius. A tetrahedron's turns give each dot eleven more.
DOTS = [(1.30, 0.2, 0.07), (1.25, 0.9, 0.04), (-1.27, 0.3, 0.08), (-1.33, 1.1, 0.04), (0.1, 0.6, 0.2)]
DISCS = [(center, radius) for *place, radius in DOTS for center in turns_of(at(*place))]
DESIGN = ball("tetrahedron", [dot(at(*place), radius) for *place, radius in DOTS], has_mirrors=False)


def drawn_at(point):
    """The colors that the ball may have. Right by a dot's rim, that's either."""
    outside = min(math.dist(center, point) - radius for center, radius in DISCS)
    return {ROSE} if outside < -0.004 else {MIDNIGHT} if outside > 0.004 else {ROSE, MIDNIGHT}


def check_strip(piece, position, radius, count, overlap, above, below):
    pitch = math.tau * radius / count
    assert abs(piece.size - complex(pitch + overlap, above + below)) < 0.1, f"A strip is {piece.size}."
    for step in range(25):
        y = -below + 0.1 + (above + below - 0.2) * step / 24
        width = pitch * math.cos(y / radius)
        whole, left = width + min(overlap, width), complex((pitch - width) / 2, below + y)
        for x in [0.1, width / 2, width - 0.1, width + 0.1, whole - 0.1]:
            point = at(y / radius, math.tau * (position + x / width) / count - math.pi)
            assert piece.color_at(left + x) in drawn_at(point), f"Strip {position + 1} at {x}, {y}."

        # The cutting line takes 0.15 mm.
        assert piece.color_at(left + whole + 0.2) == WHITE, "There's ink past a flap."
    for end in [-0.1, above + below + 0.1]:
        assert piece.color_at(complex(pitch / 2, end)) == WHITE, "There's ink past a strip's end."


def check_cap(piece, north, radius, hole):
    """Seen from outside, east is counterclockwise round the top pole, and clockwise round the other."""
    rim = math.radians(20) * radius
    assert abs(piece.size - complex(2 * rim, 2 * rim)) < 0.1, f"A cap is {piece.size}."
    places = [cmath.rect(rim * i / 10.05, j * 0.13) for i in range(1, 12) for j in range(48)]
    seen = [(place, piece.color_at(piece.size / 2 + place)) for place in places]
    assert all((color == WHITE) == (not hole < abs(place) < rim) for place, color in seen)

    def matches(turn):
        for place, color in seen:
            point = at(north * (math.pi / 2 - abs(place) / radius), north * cmath.phase(place) + turn)
            if color != WHITE and color not in drawn_at(point):
                return False
        return True

    assert any(matches(math.radians(turn)) for turn in range(0, 120, 30)), "A cap doesn't match."


def check(page, diameter, count, overlap, neck, above, below, hole):
    settings = plan(diameter, count, overlap, has_caps=True, neck=neck)
    sheets = "[...document.querySelectorAll('.printout')].map(it => it.toDataURL()).join()"
    for paper in [A4, LETTER]:
        page.visit(plan=settings, design=DESIGN)
        direct = page.print_to_pdf(paper)
        width = float(re.search(rb"/MediaBox \[0 0 ([\d.]+)", direct)[1]) * MM_PER_POINT
        assert abs(width - paper[0]) < 0.5, f"The paper is {width} mm wide."
        *strips, top, bottom = cut_out(direct, paper)
        check_numbers([strip.label for strip in strips], count)
        assert all(it.tag for it in strips) and not top.tag + bottom.tag, "Only strips have tags."
        assert [len(it.label.glyphs) for it in (top, bottom)] == [len("Top"), len("Bottom")]
        for position, strip in enumerate(strips):
            check_strip(strip, position, diameter / 2, count, overlap, above, below)
        check_cap(top, 1, diameter / 2, hole / 2)
        check_cap(bottom, -1, diameter / 2, 0)

    # Unwrap & print has the same sheets, and as many pages as its button says.
    from_drawing = page.run(sheets)
    page.visit(plan=settings, design=DESIGN)
    page.unwrap()
    assert page.run(sheets) == from_drawing, "The browser's own Print gives other sheets."
    promised = int(page.run("document.querySelector('form .primary').innerText").split()[1])
    for pdf in [direct, page.print_to_pdf(A4), page.print_to_pdf(LETTER)]:
        assert pdf.count(b"/MediaBox") == promised, f"The PDF doesn't have {promised} pages."


with open_page() as page:
    check(page, diameter=80, count=12, overlap=2, neck=14, above=50.87, below=50.87, hole=14.07)
    check(page, diameter=30, count=24, overlap=3, neck=7, above=20.03, below=21.33, hole=7.06)
    check(page, diameter=150, count=8, overlap=3, neck=0, above=94.63, below=94.63, hole=0)
