#!/usr/bin/env python3
"""Presses Print, and counts how often the browser is asked to. A page test can't see that."""
from browser import open_page

# Each call notes how much there is on the first sheet.
SPY = """
    printed = []
    sheet = () => document.querySelector(".printout").toDataURL().length
    window.print = () => printed.push(sheet())
    button = name => [...document.querySelectorAll("button")].find(it => it.innerText == name)
"""


def check_printed_once(page):
    for _ in range(5):
        page.settle()
    printed, finished = page.run("[printed.splice(0), sheet()]")
    assert len(printed) == 1, f"The browser was asked to print {len(printed)} times."
    assert printed == [finished], "The sheet was printed before it was painted."


with open_page() as page:
    page.unwrap()
    page.run(SPY)
    page.click("Print 1 sheet")
    check_printed_once(page)

    # Two clicks that were made during a wait arrive with no frame between them.
    page.run("button('24').click(); button('Print 1 sheet').click()")
    check_printed_once(page)

    # Text that's no number is left behind in one of the size's fields, and the other is filled in.
    for name, text in [("Diameter in mm", "e"), ("Way round in mm", "254")]:
        page.click(name)
        page.send("Input.insertText", text=text)
        page.settle()
    page.click("Print 1 sheet")
    check_printed_once(page)
