#!/usr/bin/env python3
"""Draws circles on a crowded ball by the clock, as a person does, who doesn't wait for the page.

A timed step is a number of seconds and a step, as in hands.py. The ball's middle is at (468, 400).
"""
import math
import time

from browser import open_page
from saved import scribbled

PALM = (560, 560)


def circles(pointer, has_hand=False):
    """Three circles 70 pixels across, which take 0.3 seconds each, with 0.15 between them."""
    timed = []
    for n, middle in enumerate([368, 468, 568]):
        start = 0.45 * n
        angles = [math.tau * i / 60 for i in range(61)]
        places = [(middle + 35 * math.cos(it), 400 + 35 * math.sin(it)) for it in angles]
        places = [(round(x * 8) / 8, round(y * 8) / 8) for x, y in places]
        timed.append((start, (pointer, "down", places[0])))
        timed += [(start + 0.005 * i, (pointer, "move", places[i])) for i in range(1, 61)]
        timed.append((start + 0.301, (pointer, "up", places[-1])))

        # The hand lands before the stylus or after it, slides, and lifts before it or after.
        if has_hand:
            lands, lifts = [(0.05, 0.25), (-0.05, 0.35), (0.1, 0.35)][n]
            timed.append((start + lands, (1, "down", PALM)))
            timed.append((start + 0.2, (1, "move", (PALM[0] + 30, PALM[1]))))
            timed.append((start + lifts, (1, "up", (PALM[0] + 30, PALM[1]))))
    return sorted(timed, key=lambda pair: pair[0])


def perform_by_the_clock(page, timed, slowness):
    start = time.monotonic()
    for moment, step in timed:
        time.sleep(max(start + moment * slowness - time.monotonic(), 0))
        page.post_step(*step)
    page.catch_up()
    page.settle()


def check_circles(page, expected, name, timed, scribbles=40, slowness=1):
    page.visit(design=scribbled(scribbles))
    perform_by_the_clock(page, timed, slowness)
    assert page.tally().startswith(f"{scribbles + 3} strokes"), f"With {name}, there are {page.tally()}."
    drawn = page.strokes()[scribbles:]
    sizes = [len(stroke["shape"].get("line", ["dot"])) for stroke in drawn]
    assert drawn == expected, f"With {name}, the circles have changed, to {sizes} points."


with open_page(design=scribbled(0)) as page:
    page.perform(step for _, step in circles("mouse"))
    slow = page.strokes()
    assert [len(stroke["shape"]["line"]) > 15 for stroke in slow] == [True] * 3, slow

    check_circles(page, slow, "a mouse", circles("mouse"))
    for left in [2, 1, 0]:
        page.click("Undo")
        assert page.strokes()[40:] == slow[:left], "Undo doesn't take back one circle."

    check_circles(page, slow, "a finger", circles(1))
    check_circles(page, slow, "a stylus", circles("stylus"))
    check_circles(page, slow, "a stylus and a hand", circles("stylus", has_hand=True))
    check_circles(page, slow, "80 scribbles", circles("mouse"), scribbles=80, slowness=2)
