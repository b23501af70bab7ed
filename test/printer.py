"""Prints the built page to PDF with Chromium, for the scripts beside this."""
import re
import zlib

from browser import open_page

MM_PER_POINT = 25.4 / 72


def print_to_pdf(**saved):
    """Prints straight from the drawing, in a browser that has kept these values."""
    with open_page(**saved) as page:
        return page.print_to_pdf()


def streams(pdf):
    packed = re.findall(rb"/FlateDecode\n/Length \d+>> stream\n(.*?)endstream", pdf, re.S)
    return [zlib.decompress(stream) for stream in packed]


def transformed(outer, a, b, c, d, e, f):
    return lambda x, y: outer(a * x + c * y + e, b * x + d * y + f)
