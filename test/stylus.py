#!/usr/bin/env python3
"""Draws with a stylus while a hand rests on the screen. A page test has no stylus."""
from browser import open_page
from hands import LINE, check_any_hand, picture


def check_three_lines(page):
    page.visit()
    page.click("Clear")
    palm, slid = (560, 520), (600, 560)
    page.perform(LINE)
    during = LINE[:2] + [(1, "down", palm)] + LINE[2:4] + [(1, "move", slid)] + LINE[4:]
    page.perform(during + [(1, "up", slid)])
    page.perform([(1, "down", palm)] + LINE + [(1, "up", palm)])
    lines = page.strokes()
    assert len(lines) == 3, f"Three lines made {len(lines)} strokes."
    assert lines == [lines[0]] * 3 and "line" in lines[0]["shape"], lines

    # The ball hasn't turned if the same line lands in the same place.
    page.perform(LINE)
    assert page.strokes() == [lines[0]] * 4, "The ball has turned."

    # The tap comes first, since Chromium may take one that follows a flick for stopping it.
    page.perform([(1, action, page.middle_of("Undo")) for action in ["down", "up"]])
    assert len(page.strokes()) == 3, "A finger can't press a button."
    page.perform([(1, "down", palm), (1, "move", slid), (1, "up", slid)])
    assert len(page.strokes()) == 4, "One finger doesn't draw."
    before = picture(page)
    page.perform([(1, "down", (400, 400)), (2, "down", (400, 500))])
    page.perform([(1, "move", (500, 400)), (2, "move", (500, 500))])
    page.perform([(1, "up", (500, 400)), (2, "up", (500, 500))])
    assert len(page.strokes()) == 4 and picture(page) != before, "Two fingers don't turn the ball."


with open_page() as page:
    check_any_hand(page, tries=12)
    check_three_lines(page)
