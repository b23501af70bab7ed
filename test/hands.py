"""Adds a resting hand to a stylus's gestures, for the scripts beside this.

A gesture is a list of steps, each with a pointer, what it does and where. A pointer is "stylus" or
the number of a touch. A place is in pixels, and the ball's middle is at (468, 400).
"""
import random

from browser import Page

LINE = [("stylus", "down", (400, 300))]
LINE += [("stylus", "move", (400 + 30 * i, 300 + 5 * i * i)) for i in range(1, 5)]
LINE += [("stylus", "up", (520, 380))]


def picture(page):
    return page.run("document.querySelector('#ink').toDataURL()")


def with_hand(dice, alone, controls):
    """Adds touches, each of which is down at some time while the stylus is.

    One that lands first stays still until the stylus comes, since until then it's a finger.
    """
    timed, last = list(enumerate(alone)), len(alone) - 1
    for touch in range(1, dice.randint(1, 3) + 1):
        on_stage = (dice.randint(200, 800), dice.randint(100, 700))
        place = dice.choice([on_stage, dice.choice(controls)])
        start = dice.choice([dice.uniform(-1, 0), dice.uniform(0, last)])
        end = dice.choice([dice.uniform(max(start, 0), last), dice.uniform(last, last + 2)])
        timed.append((start, (touch, "down", place)))
        for time in sorted(dice.uniform(max(start, 0), end) for _ in range(dice.choice([0, 0, 3]))):
            place = (place[0] + dice.randint(-40, 10), place[1] + dice.randint(-10, 10))
            timed.append((time, (touch, "move", place)))
        timed.append((end, (touch, "up", place)))
    steps = [step for _, step in sorted(timed, key=lambda pair: pair[0])]

    # A device that takes a touch for a palm cancels it.
    if dice.random() < 0.25:
        touching = [i for i, step in enumerate(steps) if step[0] != "stylus"]
        cut = dice.choice([i for i in touching if steps[i][1] == "up"])
        rest = [step for step in steps[cut:] if step[0] == "stylus"]
        steps = steps[:cut] + [(0, "cancel", None)] + rest
    return steps


def outcome(page, tool, steps, perform=Page.perform):
    page.visit()
    page.click(tool)

    # The page hears of no more touches once the browser has taken one to scroll or zoom.
    page.run("presses = 0; addEventListener('pointerdown', () => presses++, {capture: true})")
    perform(page, steps)
    assert page.run("presses") == sum(step[1] == "down" for step in steps), "A press went astray."
    chosen = "[...document.querySelectorAll('[aria-pressed=true], :checked')]"
    return {
        "ball": page.run("localStorage.design"),
        "picture": picture(page),
        "choices": page.run(f"{chosen}.map(it => it.ariaLabel ?? it.innerText)"),
        "width": page.run("document.querySelector('[type=range]').value"),
        "zoom": page.run("visualViewport.scale"),
    }


def check_any_hand(page, tries, perform=Page.perform):
    """Each of a stylus's gestures has to do the same with a random hand as it does alone."""
    dice = random.Random(2)
    page.visit()
    names = ["Clear", "Zoom in", "Cube", "Jade ink", "Fill", "Porcelain"]
    x, y = page.middle_of("Width")
    thumb = (x - 11, y)
    controls = [page.middle_of(name) for name in names] + [thumb] * 2
    tap = [("stylus", "down", (468, 290)), ("stylus", "up", (468, 290))]
    swatch = [("stylus", action, page.middle_of("Wine ball")) for action in ["down", "up"]]
    cases = [("Pen", LINE), ("Ring", LINE), ("Turn", LINE), ("Erase", tap), ("Pen", swatch)]
    for tool, alone in cases:
        expected = outcome(page, tool, alone)
        assert expected != outcome(page, tool, []), f"The stylus does nothing with {tool}."
        for _ in range(tries):
            steps = with_hand(dice, alone, controls)
            found = outcome(page, tool, steps, perform)
            wrong = [part for part in expected if found[part] != expected[part]]
            assert not wrong, f"With {tool}, a hand changed the {wrong}: {steps}"
