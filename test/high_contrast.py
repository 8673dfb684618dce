#!/usr/bin/env python3
"""In high contrast, dark or light, the rulers, the ledger and the meter show what they should."""
import itertools
import sys

sys.dont_write_bytecode = True
from lib import chromium

# Two pixels are told apart if their lightness differs by this much.
CONTRAST = 80


def open_runner(browser):
    """Opens the runner at 1/2000, in a window that's tall enough for the whole page."""
    browser.visit_afresh(1280, 1600)
    browser.set_slider("Shutter", 12)


def force_colors(browser, theme):
    media = {
        "forced-colors": "active",
        "prefers-color-scheme": theme,
        "prefers-reduced-motion": "reduce",
    }
    features = [{"name": name, "value": value} for name, value in media.items()]
    browser.send("Emulation.setEmulatedMedia", features=features)
    browser.evaluate("document.getAnimations().forEach(it => it.finish())")


def marks_along(browser, selector, down):
    """The start and the width of each mark on a line across an element, that far below its top."""
    [box] = browser.boxes(selector)
    [[paper]] = browser.lightness(0, 0, 1, 1)
    [row] = browser.lightness(box["x"], box["y"] + down, box["width"], 1)
    marks, at = [], 0
    for is_ink, run in itertools.groupby(abs(pixel - paper) >= CONTRAST for pixel in row):
        width = len(list(run))
        if is_ink:
            marks.append((at, width))
        at += width
    return marks


def check_rulers(browser):
    # 1/2000, f/2.8 and ISO 400, and the start's 1/60, f/8 and ISO 100, as marks along each scale.
    rulers = [("shutter", 12, 27, 84), ("aperture", 21, 12, 30), ("iso", 9, 3, 33)]
    for dial, now, start, last in rulers:
        track = f"#{dial} .track"
        step = browser.boxes(track)[0]["width"] / last

        def marks(down):
            found = marks_along(browser, track, down)
            return {round((at + width / 2) / step): width for at, width in found}

        # Only the needle reaches below the ticks, and the start's marker tapers to a point.
        assert list(marks(23)) == [now], f"the {dial}'s needle"
        assert set(marks(3)) == {now, start}, f"the {dial}'s start"
        assert marks(1)[start] >= marks(5)[start] + 3, f"the shape of the {dial}'s start"

    # Whole stops have taller ticks. Above them there's only hatching, beyond f/22 and f/2.8.
    assert len(marks_along(browser, "#light .track", 19)) >= 45, "the ticks"
    assert len(marks_along(browser, "#light .track", 12)) >= 15, "the whole stops' ticks"
    width = browser.boxes("#aperture .track")[0]["width"]
    stripes = [30 * at / width for at, wide in marks_along(browser, "#aperture .track", 9)]
    counts = [sum(low <= at < high for at in stripes) for low, high in [(0, 3), (3, 11), (22, 30)]]
    assert counts[0] >= 4 and counts[1] == 0 and counts[2] >= 10, f"the hatching: {counts}"


def check_ledger(browser):
    for row, stops in enumerate([5, 3, 2, 0, 0, 0], start=1):
        marks = marks_along(browser, f".ledger tbody tr:nth-child({row}) .bar", 5)
        assert sum(width > 5 for _, width in marks) == stops, f"the blocks in row {row}"


def check_meter(browser):
    bars = browser.boxes(".bars i")
    [[paper]] = browser.lightness(0, 0, 1, 1)
    shades = [browser.lightness(bar["x"] + 1, bar["y"] + 3, 1, 1)[0][0] for bar in bars]
    lit = shades.pop(9)
    assert len(shades) == 18 and abs(lit - paper) >= CONTRAST, "the meter's lit bar"
    assert all(abs(shade - paper) >= CONTRAST for shade in shades), "the meter's other bars"
    assert all(abs(shade - lit) >= CONTRAST for shade in shades), "which bar is lit"


# An element with nothing in it says all that it has to say by its paint. One of each kind is found.
FIND_MARKS = """{
  const marks = new Map()
  for (const it of document.querySelectorAll('main :empty:not(input, svg *)')) {
    const [box, style] = [it.getBoundingClientRect(), getComputedStyle(it)]
    const has_paint = style.backgroundColor != 'rgba(0, 0, 0, 0)' || style.backgroundImage != 'none'
      || style.boxShadow != 'none' || style.borderWidth != '0px'
    const kind = `<${it.localName} class="${it.className}"> in "${it.parentNode.className}"`
    if (has_paint && box.width && box.height && it.checkVisibility()) marks.set(kind, it)
  }
  window.marks = marks;
  [...marks.keys()]
}"""


def find_vanished(browser, kinds):
    """The kinds of mark that make no clear difference to the screen when they're hidden."""
    vanished = []
    for kind in kinds:
        mark = f"marks.get('{kind}')"
        box = browser.evaluate(f"{mark}.getBoundingClientRect().toJSON()")
        around = (box["x"] - 2, box["y"] - 2, box["width"] + 4, box["height"] + 4)
        shown = sum(browser.lightness(*around), [])
        browser.evaluate(f"{mark}.style.visibility = 'hidden'")
        hidden = sum(browser.lightness(*around), [])
        browser.evaluate(f"{mark}.style.visibility = ''")

        # Some marks are only tints, even in the ordinary look.
        if max(abs(a - b) for a, b in zip(shown, hidden)) < CONTRAST / 2:
            vanished.append(kind)
    return vanished


with chromium.start() as browser:
    for theme in ["dark", "light"]:
        open_runner(browser)
        kinds = browser.evaluate(FIND_MARKS)
        force_colors(browser, theme)
        vanished = find_vanished(browser, kinds)
        assert len(kinds) >= 10 and not vanished, f"of {len(kinds)} marks, these vanish: {vanished}"
        check_rulers(browser)
        check_ledger(browser)
        check_meter(browser)
