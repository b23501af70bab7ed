#!/usr/bin/env python3
"""Rests a hand beside a stylus, and has the page hear the hand late, as a busy page may."""
import random
import time

from browser import open_page
from hands import LINE, check_any_hand

dice = random.Random(5)


def perform_with_late_touches(page, steps, lag=None):
    """Each step has the time when it was taken, but touches are heard `lag` steps after that."""
    lag, start = lag or dice.choice([2, 5, len(steps)]), time.time()
    time.sleep(len(steps) / 200)
    for i, step in sorted(enumerate(steps), key=lambda it: it[0] + lag * (it[1][0] != "stylus")):
        page.step(*step, timestamp=start + i / 200)
    page.settle()


def check_late_fingers(page):
    """A finger that came and went while the stylus was up still draws, before it or after."""
    finger = [(1, action, (x, y + 150)) for _, action, (x, y) in LINE]
    steps = finger + LINE + finger
    page.visit()
    page.perform(steps)
    expected = page.strokes()
    page.visit()
    perform_with_late_touches(page, steps, lag=len(steps))
    assert len(expected) == 8 + 3 and sorted(page.strokes(), key=str) == sorted(expected, key=str)


with open_page() as page:
    check_late_fingers(page)
    check_any_hand(page, tries=6, perform=perform_with_late_touches)
