#!/usr/bin/env python3
"""Prints the built page to PDF with Chromium, and measures the strips in it.

A page test sees the sheets' layout, but not what the browser then does to a canvas on paper.
"""
import math
import re
import sys

from browser import open_page
from printer import joined_strips, picture_size, print_to_pdf, streams
from saved import plan

# Chromium lays a PDF out at 300 dots to the inch.
DOTS_PER_MM = 300 / 25.4

PENCIL = bytes([0x55, 0x50, 0x5F])


def strip_diameters(pdf, count=12):
    """The size of ball that each strip fits, going by its width and by its length."""
    return [(it.width * count / math.pi, it.length * 2 / math.pi) for it in joined_strips(pdf)]


def dots_across(pdf, width, height):
    """The equator is the longest unbroken run of dots, less the cutting line at its ends."""
    colors, mask = (next(it for it in streams(pdf) if len(it) == width * height * n) for n in (3, 1))
    run = max(re.finditer(rb"\xff+", mask), key=lambda it: it.end() - it.start())
    inked = [i for i in range(*run.span()) if colors[3 * i : 3 * i + 3] != PENCIL]
    return inked[-1] - inked[0] + 1


def check_from_strips():
    """Once the strips have been on the screen, Chromium may send their sheet as a picture."""
    with open_page() as page:
        page.unwrap()
        pdf = page.print_to_pdf()
    assert pdf.count(b"/MediaBox") == 1, "The strips aren't on one page."

    if picture := re.search(rb"/Subtype /Image\n/Width (\d+)\n/Height (\d+)", pdf):
        width, height = map(int, picture.groups())
        across, down = (dots / mm for dots, mm in zip((width, height), picture_size(pdf)))
        assert min(across, down) >= DOTS_PER_MM, f"There are {across * 25.4:.0f} dots to the inch."
        assert abs(across / down - 1) < 0.002, "The sheet is stretched."
        equator = dots_across(pdf, width, height) / across
    else:
        equator = sum(math.pi * diameter / 12 for diameter, _ in strip_diameters(pdf))
    assert abs(equator - 251.3) <= 0.5, f"The strips are {equator:.1f} mm across."


def check_from_drawing(settings, diameter, count, sheets):
    pdf = print_to_pdf(plan=settings)
    pages, strips = pdf.count(b"/MediaBox"), strip_diameters(pdf, count)
    is_true = all(abs(size / diameter - 1) < 0.001 for strip in strips for size in strip)
    if pages != sheets or len(strips) != count or not is_true:
        sys.exit(f"A ball of {diameter} mm took {pages} sheets, with strips for {strips}.")


for diameter, sheets in [(80, 1), (100, 2), (150, 3)]:
    check_from_drawing(plan(diameter), diameter, 12, sheets)

# A browser may still have settings in their oldest form, from before there were flaps and caps.
check_from_drawing({"diameter": 100, "strip_count": 16}, 100, 16, sheets=2)
check_from_strips()
