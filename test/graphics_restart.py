#!/usr/bin/env python3
"""Restarts the browser's graphics, which wipes every canvas, and waits for the pictures to return.

Each check has a new browser, since Chromium gives up on a graphics process that keeps stopping.
"""
import time

from browser import open_page
from printer import streams


def screen(page):
    return page.send("Page.captureScreenshot")["data"]


def steady(page, look):
    """What `look` gives once the page has finished painting."""
    seen = None
    while seen != (seen := look(page)):
        time.sleep(0.5)
    return seen


def comes_back(page, look, before, seconds):
    deadline = time.monotonic() + seconds
    page.restart_graphics()
    time.sleep(1)
    while look(page) != before:
        if time.monotonic() > deadline:
            return False
    return True


def printout(page):
    pdf = page.print_to_pdf()
    return pdf.count(b"/MediaBox"), streams(pdf)


def check_drawing():
    with open_page() as page:
        for name in ["Cube", "Starlight"]:
            page.click(name)
        assert page.run("document.querySelectorAll('canvas').length") == 2 + 4 + 1
        assert comes_back(page, screen, steady(page, screen), 6), "The balls didn't come back."


def check_strips():
    with open_page() as page:
        page.click("Unwrap & print")
        page.wait_until("document.querySelector('.printout')?.width > 300")
        shown, printed = steady(page, screen), printout(page)
        assert comes_back(page, screen, shown, 6), "The strips didn't come back."
        assert printout(page) == printed and printed[0] == 1, "The printout has changed."


check_drawing()
check_strips()
