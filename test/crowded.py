#!/usr/bin/env python3
"""Unwraps 40 scribbles of 200 points at 120 copies, and looks at what each frame shows meanwhile.

A page test's clock stands still while the page works, so it can't see a wait.
"""
from browser import open_page
from saved import scribbled

# Notes, as each frame begins, the time, whether the notice is in view, and what the sheet has on it.
RECORDER = """(function record() {
    const notice = [...document.querySelectorAll("p")].find(it => it.innerText == "Unwrapping…")
    const box = notice?.getBoundingClientRect()
    const is_shown = !!box && document.elementFromPoint(box.x + box.width / 2, box.y + 9) == notice
    const sheet = document.querySelector(".preview")?.toDataURL() ?? null
    frames_seen.push([performance.now(), is_shown, sheet && sheet.length])
    if (is_recording) requestAnimationFrame(record)
})()"""


def check_wait(page, name):
    page.run(f"frames_seen = []; is_recording = true; {RECORDER}")
    page.click(name)
    for _ in range(4):
        page.settle()
    page.run("is_recording = false")
    page.settle()
    times, notices, sheets = zip(*page.run("frames_seen"))

    # The wait is in the longest frame, so the screen is left showing the one before.
    wait = max(range(len(times) - 1), key=lambda i: times[i + 1] - times[i])
    assert wait > 0 and notices[wait - 1] and notices[wait], f"No notice came before {name}'s wait."
    assert sheets[wait] != sheets[-1] and not notices[-1], f"The strips didn't come after {name}."
    for notice, sheet in list(zip(notices, sheets))[wait:]:
        assert notice == (sheet != sheets[-1]), f"After {name}, the notice didn't go as they came."


with open_page(design=scribbled(40)) as page:
    check_wait(page, "Unwrap & print")
    check_wait(page, "24")

    # The strips are already cut now, but painting them is a wait too.
    page.click("Draw")
    page.wait_until("document.querySelector('.stage')")
    page.settle()
    check_wait(page, "Unwrap & print")
