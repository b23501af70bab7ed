"""Prints the built page to PDF with Chromium, and reads it, for the scripts beside this.

A place on paper is a complex number, in millimeters, with the imaginary axis going up the page.
"""
import cmath
import collections
import itertools
import re
import zlib

from browser import open_page

MM_PER_POINT = 25.4 / 72
MIDNIGHT, ROSE, WHITE = (0x17, 0x24, 0x5A), (0xF4, 0xA3, 0xB4), (255, 255, 255)

Shape = collections.namedtuple("Shape", "color corners loops clip")
Label = collections.namedtuple("Label", "glyphs place right up")
Strip = collections.namedtuple("Strip", "label middle width length shapes")


def print_to_pdf(**saved):
    """Prints straight from the drawing, in a browser that has kept these values."""
    with open_page(**saved) as page:
        return page.print_to_pdf()


def streams(pdf):
    packed = re.findall(rb"/FlateDecode\n/Length \d+>> stream\n(.*?)endstream", pdf, re.S)
    return [zlib.decompress(stream) for stream in packed]


def transformed(outer, a, b, c, d, e, f):
    return lambda x, y: outer(a * x + c * y + e, b * x + d * y + f)


def read_page(stream):
    """The filled shapes, the runs of text, and the width and height of each picture.

    A shape has the loops that it's clipped to, if any.
    """
    shapes, labels, pictures, stack, loops = [], [], [], [], []
    place, color, clip = lambda x, y: complex(x, y) * MM_PER_POINT, None, []
    for line in stream.decode("latin-1").splitlines():
        *words, operator = line.split(" ")
        if operator == "q":
            stack.append((place, color, clip))
        elif operator == "Q":
            place, color, clip = stack.pop()
        elif operator == "cm":
            place = transformed(place, *map(float, words))
        elif operator == "rg":
            color = tuple(round(float(word) * 255) for word in words[-3:])
        elif operator == "m":
            loops.append([place(*map(float, words))])
        elif operator == "l":
            loops[-1].append(place(*map(float, words)))
        elif operator in ("f", "S", "n"):
            if operator == "f" and loops:
                shapes.append(Shape(color, sum(loops, []), loops, clip))
            if words == ["W"] and loops:
                clip = loops
            loops = []
        elif operator == "Tm":
            text = transformed(place, *map(float, words))
            labels.append(Label([], text(0, 0), text(1, 0) - text(0, 0), text(0, 1) - text(0, 0)))
        elif operator == "Tj":
            code = words[-1].strip("<>")
            labels[-1].glyphs.extend(int(code[i : i + 4], 16) for i in range(0, len(code), 4))
        elif operator == "Do":
            pictures.append((abs(place(1, 0) - place(0, 0)), abs(place(0, 1) - place(0, 0))))
    return shapes, labels, pictures


def pages(pdf):
    """The shapes and labels of each sheet that wasn't sent as a picture."""
    return [read_page(stream)[:2] for stream in streams(pdf) if b" Tj\n" in stream]


def picture_size(pdf):
    """The width and height on paper of the first picture."""
    _, _, pictures = read_page(next(it for it in streams(pdf) if b" Do\n" in it[:2000]))
    return pictures[0]


def check_numbers(labels, count):
    """A font has its digits in order, so the first strip's 1 gives away the rest."""
    zero = labels[0].glyphs[0] - 1
    numbers = ["".join(str(glyph - zero) for glyph in label.glyphs) for label in labels]
    assert numbers == [str(i + 1) for i in range(count)], f"The strips are numbered {numbers}."


def joined_strips(pdf):
    """The pointed strips of a midnight ball. A sheet's numbers say which way is up."""
    for shapes, labels in pages(pdf):
        (edge,) = (shape.corners for shape in shapes if shape.color == MIDNIGHT)
        right = labels[0].right / abs(labels[0].right)
        xs, ys = zip(*(((it / right).real, (it / right).imag) for it in edge))
        tips = sorted({round(x, 2) for x, y in zip(xs, ys) if y > max(ys) - 0.01})
        for x in tips:
            top, middle = (complex(x, y) * right for y in (max(ys), (min(ys) + max(ys)) / 2))
            label = min(labels, key=lambda it: abs(it.place - top))
            assert abs(label.place - top) < 4, "A strip has no number above it."
            is_upright = (label.right / right).real > 0.99 and (label.up / right).imag > 0.99
            assert is_upright, "A strip's number is flipped or turned."
            yield Strip(label, middle, (max(xs) - min(xs)) / len(tips), max(ys) - min(ys), shapes)


def surrounds(loops, place):
    steps = (step for loop in loops for step in zip(loop, loop[1:] + loop))
    return abs(sum(cmath.phase((to - place) / (start - place)) for start, to in steps)) > 3


def box_of(corners, right=1):
    """Its bottom left and top right corners, for someone who has `right` on their right."""
    xs, ys = zip(*(((it / right).real, (it / right).imag) for it in corners))
    return complex(min(xs), min(ys)), complex(max(xs), max(ys))


class Piece:
    """A place on a piece is measured from the bottom left of its picture, with its label upright."""

    def __init__(self, picture, shapes, labels):
        self.right = labels[0].right / abs(labels[0].right)
        self.corner, far = box_of(picture.corners, self.right)
        self.size, self.loops = far - self.corner, picture.loops
        self.shapes = [(shape, *box_of(shape.corners)) for shape in shapes]

        # A strip's tag is painted first, then its dashes, and then the picture.
        before = shapes[shapes.index(picture) - 2]
        self.tag = before.loops if before.color == WHITE and len(before.corners) < 6 else []
        self.cut = picture.corners + sum(self.tag, [])
        if self.tag:
            (self.label,) = (it for it in labels if surrounds(self.tag, it.place))
        else:
            self.label = min(labels, key=lambda it: min(abs(it.place - at) for at in self.cut))
            assert not surrounds(self.loops, self.label.place), "A cap's label is on it."
        assert (self.label.up / self.right).imag > 0.99, "A label is flipped or turned."

    def color_at(self, place):
        place = (self.corner + place) * self.right
        for shape, least, most in reversed(self.shapes):
            is_near = least.real < place.real < most.real and least.imag < place.imag < most.imag
            if is_near and surrounds(shape.loops, place):
                if not shape.clip or surrounds(shape.clip, place):
                    return shape.color
        return WHITE


def cut_out(pdf, paper):
    for shapes, labels in pages(pdf):
        pieces = [Piece(it, shapes, labels) for it in shapes if it.color == MIDNIGHT]
        caption = next(it for it in labels if len(it.glyphs) > 30)
        for piece in pieces:
            least, most = box_of(piece.cut)
            margin = min(least.real, least.imag, paper[0] - most.real, paper[1] - most.imag)
            assert margin > 10, "A piece runs into the margin."
            rise = min(((it - caption.place) / piece.right).imag for it in piece.cut)
            assert rise > 5, "A piece is on the caption."
        for a, b in itertools.combinations(pieces, 2):
            assert min(abs(p - q) for p in a.cut for q in b.cut) > 2.3, "Two pieces are too close."
        yield from pieces
