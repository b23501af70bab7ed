#!/usr/bin/env python3
"""Restarts the browser's graphics, which wipes every canvas, and waits for the pictures to return.

Each check has a new browser, since Chromium gives up on a graphics process that keeps stopping.
"""
import time

from browser import open_page
from printer import streams
from saved import plan, scribbled

# Tells the page that the browser is about to print, and notes whether it then says "Unwrapping…".
# The browser lets promises settle before it prints, but gives the page no frame or timer.
PRINT = """async () => {
    dispatchEvent(new Event("beforeprint"))
    for (let i = 0; i < 100; i++) await null
    had_notice = !!document.querySelector(".wait-notice")
}"""


def screen(page):
    return page.send("Page.captureScreenshot")["data"]


def steady(page, look):
    """What `look` gives once the page has finished painting."""
    seen = None
    while seen != (seen := look(page)):
        time.sleep(0.5)
        for _ in range(3):
            page.settle()
    return seen


def comes_back(page, look, before, seconds):
    deadline = time.monotonic() + seconds
    page.restart_graphics()
    time.sleep(1)
    while time.monotonic() < deadline:
        if look(page) == before:
            return True
    return look(page) == before


def printout(page):
    pdf = page.print_to_pdf()
    return pdf.count(b"/MediaBox"), streams(pdf)


def check_drawing():
    with open_page() as page:
        for name in ["Cube", "Starlight"]:
            page.click(name)
        assert page.run("document.querySelectorAll('canvas').length") == 2 + 4 + 1
        assert comes_back(page, screen, steady(page, screen), 6), "The balls didn't come back."


def check_strips():
    with open_page() as page:
        page.unwrap()
        shown, printed = steady(page, screen), printout(page)
        assert comes_back(page, screen, shown, 6), "The strips didn't come back."
        assert printout(page) == printed and printed[0] == 1, "The printout has changed."


def canvases(page):
    """What's on each canvas of the page, shown or not."""
    return page.run("[...document.querySelectorAll('canvas')].map(it => it.toDataURL())")


def check_every_canvas():
    """This has a full row of earlier balls and several sheets, and a restart in each step."""
    earlier = {f"earlier/{i}": {"serial": i, "ball": scribbled(1 + i % 2)} for i in range(5)}
    blank = []
    with open_page(plan=plan(diameter=100), **earlier) as page:
        for step in ["Draw", "Unwrap & print"]:
            page.click(step)
            before = steady(page, canvases)
            if not comes_back(page, canvases, before, 10):
                count = sum(old != new for old, new in zip(before, canvases(page)))
                blank.append(f"{count} of {len(before)} in {step}")
    assert not blank, f"These canvases didn't come back: {blank}"


def check_print_meanwhile():
    """Print waits for a sheet that's been lost, even if the step is changed first."""
    sheet = "document.querySelector('.printout').toDataURL()"
    press = "[...document.querySelectorAll('button')].find(it => it.innerText == '{}').click()".format
    with open_page() as page:
        page.click("Unwrap & print")
        steady(page, canvases)
        before = page.run(sheet)
        for names in [["Print 1 sheet"], ["Draw", "Unwrap & print", "Print 1 sheet"]]:
            page.run(f"printed = null; window.print = () => printed = {sheet}")
            page.restart_graphics()
            for name in names:
                page.run(press(name))
            page.wait_until("printed")
            assert page.run("printed") == before, f"After {names}, the sheet was blank."


def check_browsers_print_meanwhile():
    """The browser's own Print ends the wait at once, and the sheet still comes back afterward."""
    sheet = "document.querySelector('.printout').toDataURL()"
    for step in ["Draw", "Unwrap & print"]:
        with open_page() as page:
            page.click("Unwrap & print")
            steady(page, canvases)
            before = page.run(sheet)
            page.click(step)
            page.settle()
            once = "{capture: true, once: true}"
            page.run(f"addEventListener('contextlost', () => setTimeout({PRINT}), {once})")
            assert comes_back(page, lambda it: it.run(sheet), before, 10), f"From {step}, it's blank."
            assert page.run("had_notice") is False, f"From {step}, the browser's Print was kept waiting."


check_browsers_print_meanwhile()
check_every_canvas()
check_print_meanwhile()
check_drawing()
check_strips()
