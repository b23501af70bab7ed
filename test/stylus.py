#!/usr/bin/env python3
"""Draws with a stylus while a hand rests on the screen. A page test has no stylus.

A gesture is a list of steps, each with a pointer, what it does and where. A pointer is "stylus" or
the number of a touch. A place is in pixels, and the ball's middle is at (468, 400).
"""
from browser import open_page

LINE = [("stylus", "down", (400, 300))]
LINE += [("stylus", "move", (400 + 30 * i, 300 + 5 * i * i)) for i in range(1, 5)]
LINE += [("stylus", "up", (520, 380))]


def perform(page, steps):
    for pointer, action, place in steps:
        if pointer == "stylus":
            page.point({"down": "Pressed", "move": "Moved", "up": "Released"}[action], place, "pen")
        else:
            kind = {"down": "touchStart", "move": "touchMove", "up": "touchEnd"}[action]
            touch = {"id": pointer, "x": place[0], "y": place[1]}
            page.send("Input.dispatchTouchEvent", type=kind, touchPoints=[touch])
    page.settle()


def strokes(page):
    return page.run("JSON.parse(localStorage.design).strokes")


def picture(page):
    return page.run("document.querySelector('#ink').toDataURL()")


def check_three_lines(page):
    page.click("Clear")
    palm, slid = (560, 520), (600, 560)
    perform(page, LINE)
    during = LINE[:2] + [(1, "down", palm)] + LINE[2:4] + [(1, "move", slid)] + LINE[4:]
    perform(page, during + [(1, "up", slid)])
    perform(page, [(1, "down", palm)] + LINE + [(1, "up", palm)])
    lines = strokes(page)
    assert len(lines) == 3, f"Three lines made {len(lines)} strokes."
    assert lines == [lines[0]] * 3 and "line" in lines[0]["shape"], lines

    # The ball hasn't turned if the same line lands in the same place.
    perform(page, LINE)
    assert strokes(page) == [lines[0]] * 4, "The ball has turned."

    perform(page, [(1, "down", palm), (1, "move", slid), (1, "up", slid)])
    assert len(strokes(page)) == 5, "One finger doesn't draw."
    before = picture(page)
    perform(page, [(1, "down", (400, 400)), (2, "down", (400, 500))])
    perform(page, [(1, "move", (500, 400)), (2, "move", (500, 500))])
    perform(page, [(1, "up", (500, 400)), (2, "up", (500, 500))])
    assert len(strokes(page)) == 5 and picture(page) != before, "Two fingers don't turn the ball."


with open_page() as page:
    check_three_lines(page)
