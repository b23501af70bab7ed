"""Prints the built page to PDF with Chromium, and reads it, for the scripts beside this.

A place on paper is a complex number, in millimeters, with the imaginary axis going up the page.
"""
import collections
import re
import zlib

from browser import open_page

MM_PER_POINT = 25.4 / 72
MIDNIGHT = (0x17, 0x24, 0x5A)

Shape = collections.namedtuple("Shape", "color corners loops clip")
Label = collections.namedtuple("Label", "glyphs place right up")
Strip = collections.namedtuple("Strip", "label middle width length shapes")


def print_to_pdf(**saved):
    """Prints straight from the drawing, in a browser that has kept these values."""
    with open_page(**saved) as page:
        return page.print_to_pdf()


def streams(pdf):
    packed = re.findall(rb"/FlateDecode\n/Length \d+>> stream\n(.*?)endstream", pdf, re.S)
    return [zlib.decompress(stream) for stream in packed]


def transformed(outer, a, b, c, d, e, f):
    return lambda x, y: outer(a * x + c * y + e, b * x + d * y + f)


def read_page(stream):
    """The filled shapes and the runs of text. A shape has the loops that it's clipped to, if any."""
    shapes, labels, stack, loops = [], [], [], []
    place, color, clip = lambda x, y: complex(x, y) * MM_PER_POINT, None, []
    for line in stream.decode("latin-1").splitlines():
        *words, operator = line.split(" ")
        if operator == "q":
            stack.append((place, color, clip))
        elif operator == "Q":
            place, color, clip = stack.pop()
        elif operator == "cm":
            place = transformed(place, *map(float, words))
        elif operator == "rg":
            color = tuple(round(float(word) * 255) for word in words[-3:])
        elif operator == "m":
            loops.append([place(*map(float, words))])
        elif operator == "l":
            loops[-1].append(place(*map(float, words)))
        elif operator in ("f", "S", "n"):
            if operator == "f" and loops:
                shapes.append(Shape(color, sum(loops, []), loops, clip))
            if words == ["W"] and loops:
                clip = loops
            loops = []
        elif operator == "Tm":
            text = transformed(place, *map(float, words))
            labels.append(Label([], text(0, 0), text(1, 0) - text(0, 0), text(0, 1) - text(0, 0)))
        elif operator == "Tj":
            code = words[-1].strip("<>")
            labels[-1].glyphs.extend(int(code[i : i + 4], 16) for i in range(0, len(code), 4))
    return shapes, labels


def pages(pdf):
    return [read_page(stream) for stream in streams(pdf) if b" Tj\n" in stream]


def joined_strips(pdf):
    """The pointed strips of a midnight ball. A sheet's numbers say which way is up."""
    for shapes, labels in pages(pdf):
        (edge,) = (shape.corners for shape in shapes if shape.color == MIDNIGHT)
        right = labels[0].right / abs(labels[0].right)
        xs, ys = zip(*(((it / right).real, (it / right).imag) for it in edge))
        tips = sorted({round(x, 2) for x, y in zip(xs, ys) if y > max(ys) - 0.01})
        for x in tips:
            top, middle = (complex(x, y) * right for y in (max(ys), (min(ys) + max(ys)) / 2))
            label = min(labels, key=lambda it: abs(it.place - top))
            assert abs(label.place - top) < 4, "A strip has no number above it."
            is_upright = (label.right / right).real > 0.99 and (label.up / right).imag > 0.99
            assert is_upright, "A strip's number is flipped or turned."
            yield Strip(label, middle, (max(xs) - min(xs)) / len(tips), max(ys) - min(ys), shapes)
