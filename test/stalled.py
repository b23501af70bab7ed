#!/usr/bin/env python3
"""Makes random gestures with each tool, on a page that keeps up and on one that has stalled.

Both have to end with the same ball, turned the same way. Steps are as in hands.py.
"""
import random

from browser import open_page
from saved import ball, dot

STALL = "{ const end = performance.now() + 250; while (performance.now() < end); }"

# Its one stroke has a copy under the middle of the stage, for the eraser to find.
BALL = ball("cube", [dot((0, 0.29552, 0.95534), 0.25, "gold")], has_mirrors=False)


def gesture(dice, pointer, comes_back):
    """A walk from the middle of the ball, which may cross its rim."""
    places = [(468, 400)]
    for _ in range(dice.randint(2, 12)):
        stride = dice.choice([3, 30, 300])
        x, y = (it + dice.randint(-stride, stride) for it in places[-1])
        places.append((min(max(x, 10), 1270), min(max(y, 10), 790)))
    if comes_back:
        places.append(places[0])
    moves = [(pointer, "move", place) for place in places[1:]]
    return [(pointer, "down", places[0])] + moves + [(pointer, "up", places[-1])]


def outcome(page, tool, steps, stall_at=None):
    page.visit(design=BALL)
    page.click(tool)
    page.perform(steps[:stall_at])
    if stall_at is not None:
        page.post("Runtime.evaluate", expression=STALL)
        for step in steps[stall_at:]:
            page.post_step(*step)
        page.catch_up()
        page.settle()
    return page.strokes(), page.run("document.querySelector('#ink').toDataURL()")


def check_any_gesture(page):
    dice, wrong = random.Random(3), []
    for tool in ["Pen", "Line", "Ring", "Erase", "Turn"]:
        for pointer in ["mouse", "stylus", 1]:
            steps = gesture(dice, pointer, comes_back=True) + gesture(dice, pointer, comes_back=False)
            if outcome(page, tool, steps) != outcome(page, tool, steps, dice.randint(0, 1)):
                wrong.append((tool, pointer))
    assert not wrong, f"A stall changed what these did: {wrong}"


def check_older_browser(page):
    """One that can't list the moves that it has merged still draws."""
    steps = gesture(random.Random(4), "mouse", comes_back=False)
    expected, _ = outcome(page, "Pen", steps)
    page.visit(design=BALL)
    page.run("delete PointerEvent.prototype.getCoalescedEvents")
    page.perform(steps)
    assert page.strokes() == expected and "line" in expected[1]["shape"]


with open_page() as page:
    check_any_gesture(page)
    check_older_browser(page)
