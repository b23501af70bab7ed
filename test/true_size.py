#!/usr/bin/env python3
"""Prints the built page to PDF with Chromium, and measures the strips in it.

A page test sees the sheets' layout, but not what the browser then does to a canvas on paper.
"""
import re
import sys

from printer import print_to_pdf, streams

# Chromium lays a PDF out at 300 dots to the inch.
DOTS_PER_MM = 300 / 25.4


def strip_diameters(pdf):
    """A strip is drawn in radii of the ball, so its transform gives the size that it's printed at."""
    found = []
    for stream in streams(pdf):
        for transform in set(re.findall(rb"^([-.\d ]+) cm$", stream, re.M)):
            a, b, c, d, _, _ = (abs(float(part)) * 2 / DOTS_PER_MM for part in transform.split())
            if a + b > 10:
                found.append((a + b, c + d))
    return found


def main():
    for diameter, sheets in [(80, 1), (100, 2), (150, 3)]:
        pdf = print_to_pdf(plan={"diameter": diameter, "strip_count": 12})
        pages, strips = pdf.count(b"/MediaBox"), strip_diameters(pdf)
        is_true = all(abs(size / diameter - 1) < 0.001 for strip in strips for size in strip)
        if pages != sheets or len(strips) != 12 or not is_true:
            sys.exit(f"A ball of {diameter} mm took {pages} sheets, with strips for {strips}.")


main()
