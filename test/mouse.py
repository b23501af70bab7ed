#!/usr/bin/env python3
"""Drags with the right button, and leaves the window in mid-stroke. A page test can do neither."""
from browser import open_page

SNOW = [0xFD, 0xF8, 0xEE]


def ink_at(page, place):
    x, y = page.pixel_of(place)
    return page.run(f"""(() => {{
        const ink = document.querySelector("#ink"), box = ink.getBoundingClientRect()
        return [...ink.getContext("2d").getImageData({x} - box.x, {y} - box.y, 1, 1).data.slice(0, 3)]
    }})()""")


def check_right_drag(page, tool):
    """Dragging up by 0.2 takes the dot in the front star from a height of 0.163 to 0.356."""
    page.visit()
    page.click(tool)
    assert ink_at(page, (0, 0.356)) != SNOW
    for action, place in [("down", (0, -0.4)), ("move", (0, -0.2)), ("up", (0, -0.2))]:
        page.step("right button", action, page.pixel_of(place))
    page.settle()
    assert ink_at(page, (0, 0.356)) == SNOW, f"With {tool}, the right button didn't turn the ball."
    assert page.tally() == "8 strokes, 792 copies", f"With {tool}, the right button changed the ball."


def check_lost_focus(page):
    page.visit()
    start, end, star = map(page.pixel_of, [(0.1, 0.1), (0.3, 0.2), (0, 0.35)])
    page.perform([("mouse", "down", start), ("mouse", "move", end)])
    assert page.tally() == "This stroke has 120 copies"
    page.run("dispatchEvent(new Event('blur'))")
    page.perform([("mouse", "up", end)])
    assert page.tally() == "8 strokes, 792 copies", "A stroke outlasted the window's focus."
    page.perform([("mouse", "down", star), ("mouse", "up", star)])
    assert page.tally() == "9 strokes, 852 copies", "The next click didn't make a dot."


with open_page() as page:
    check_right_drag(page, "Pen")
    check_right_drag(page, "Erase")
    check_lost_focus(page)
