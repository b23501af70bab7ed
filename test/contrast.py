#!/usr/bin/env python3
"""Looks at the screen in light and dark contrast themes, which a page test can't turn on."""
import collections

from browser import open_page
from saved import scribbled

PIXELS = """async png => {
    const bytes = Uint8Array.from(atob(png), it => it.charCodeAt(0))
    const picture = await createImageBitmap(new Blob([bytes]))
    const pen = new OffscreenCanvas(picture.width, picture.height).getContext("2d")
    pen.drawImage(picture, 0, 0)
    return [...new Uint32Array(pen.getImageData(0, 0, picture.width, picture.height).data.buffer)]
}"""

# Each control's name and box, and the box of its last words.
CONTROLS = """selector => [...document.querySelectorAll(selector)].map(it => {
    const words = new Range()
    words.selectNodeContents([...it.childNodes].findLast(node => node.textContent.trim()) ?? it)
    const boxes = [it, words].map(part => part.getBoundingClientRect().toJSON())
    return [it.ariaLabel ?? it.innerText.trim(), boxes]
})"""


def controls(page, selector):
    return dict(page.run(f"({CONTROLS})('{selector}')"))


def pixels(page, box, scale=1):
    """The colors that the screen shows in a box, row by row."""
    clip = {side: box[side] for side in ["x", "y", "width", "height"]}
    png = page.send("Page.captureScreenshot", clip={**clip, "scale": scale})["data"]
    return [tuple(it.to_bytes(4, "little")[:3]) for it in page.run(f"({PIXELS})('{png}')")]


def contrast(*colors):
    def luminance(color):
        parts = (it / 255 / 12.92 if it < 11 else ((it / 255 + 0.055) / 1.055) ** 2.4 for it in color)
        return sum(part * weight for part, weight in zip(parts, [0.2126, 0.7152, 0.0722]))

    darker, lighter = sorted(map(luminance, colors))
    return (lighter + 0.05) / (darker + 0.05)


def background(colors):
    return collections.Counter(colors).most_common(1)[0][0]


def label_contrast(page, words):
    colors = pixels(page, words, scale=4)
    behind = background(colors)
    return max(contrast(behind, it) for it in set(colors))


def swatches(page):
    """Each swatch's color, and the names of those that have a ring round them."""
    panel = {"x": 940, "y": 0, "width": 340, "height": 520}
    seen, colors, marked = pixels(page, panel), {}, []
    for name, (box, _) in controls(page, ".swatches input").items():
        x, y = round(box["x"] + box["width"] / 2 - panel["x"]), round(box["y"])
        colors[name] = seen[(y + 14) * 340 + x]
        if contrast(seen[(y - 3) * 340 + x], seen[y * 340 + 4]) >= 3:
            marked.append(name)
    return colors, marked


def set_theme(page, scheme):
    features = {"forced-colors": "active", "prefers-color-scheme": scheme}
    listed = [{"name": name, "value": value} for name, value in features.items()]
    page.send("Emulation.setEmulatedMedia", features=listed)
    rest(page)


def rest(page):
    """Waits for any color that's fading to another."""
    page.settle()
    page.run("Promise.allSettled(document.getAnimations().map(it => it.finished))")


def check_first_visit(page, scheme):
    page.visit()
    ordinary, marked = swatches(page)
    assert len(ordinary) == 24 and len(set(ordinary.values())) == 12
    set_theme(page, scheme)
    assert swatches(page)[0] == ordinary, f"In {scheme}, the swatches have lost their colors."
    assert swatches(page)[1] == marked == ["Rose ink", "Midnight ball"]
    for name in ["Pen", "Guides", "Icosahedron"]:
        _, words = controls(page, "button")[name]
        assert label_contrast(page, words) >= 4.5, f"In {scheme}, {name} is hard to read."

    for name in ["Snow ink", "Pine ball"]:
        page.click(name)
    rest(page)
    assert swatches(page) == (ordinary, ["Snow ink", "Pine ball"]), "The marks don't move."


def faults_in_choices(page):
    """Tries each button that can be chosen, with the pointer on it and off."""
    faults = []
    for name in controls(page, "[aria-pressed], [aria-selected=true]"):
        chosen = "[aria-pressed=true], [aria-selected=true]"
        if name not in controls(page, chosen):
            page.click(name)
        for place in [page.middle_of(name), (640, 5)]:
            page.send("Input.dispatchMouseEvent", type="mouseMoved", x=place[0], y=place[1])
            rest(page)
            box, words = controls(page, chosen)[name]
            around = pixels(page, {"x": 640, "y": 5, "width": 1, "height": 1})[0]
            stands_out = contrast(background(pixels(page, box)), around) >= 3
            if not stands_out or label_contrast(page, words) < 4.5:
                faults.append(name)
        if name == "Spin":
            page.click(name)
    return sorted(set(faults))


def check_all_choices(page, scheme):
    """Whatever is chosen stands out and can be read, and whatever stands for a color keeps it."""
    page.visit(design=scribbled(0))
    set_theme(page, scheme)
    faults = faults_in_choices(page)
    page.click("Unwrap & print")
    rest(page)
    faults += faults_in_choices(page)
    (paper, _), *_ = controls(page, ".paper").values()
    if background(pixels(page, {**paper, "height": 10})) != (255, 255, 255):
        faults.append("the sheet's paper")
    assert not faults, f"In {scheme}, these don't show plainly: {faults}"


with open_page() as page:
    for scheme in ["light", "dark"]:
        check_all_choices(page, scheme)
        check_first_visit(page, scheme)
