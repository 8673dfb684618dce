#!/usr/bin/env python3
"""A pinch that starts on a slider zooms the page, and changes no scene."""
import sys

sys.dont_write_bytecode = True
from lib import chromium


def touch(browser, kind, fingers):
    points = [{"id": id, "x": x, "y": y} for id, (x, y) in enumerate(fingers)]
    browser.send("Input.dispatchTouchEvent", type=kind, touchPoints=points)
    browser.wait_for_frames()


def pinch(browser, slider, is_slider_first, slant):
    """Spreads a finger that's on the slider and one that's 40 pixels above it."""
    browser.evaluate(f"document.querySelector('{slider}').scrollIntoView({{ block: 'end' }})")
    browser.evaluate("scrollBy(0, 100)")
    browser.wait_for_frames()
    [box] = browser.boxes(slider)
    x, y = box["x"] + 0.75 * box["width"], box["y"] + box["height"] / 2

    def fingers(spread):
        both = [(x + slant * spread, y + spread), (x - slant * spread, y - 40 - spread)]
        return both if is_slider_first else both[::-1]

    touch(browser, "touchStart", fingers(0)[:1])
    touch(browser, "touchStart", fingers(0))
    for spread in range(10, 61, 10):
        touch(browser, "touchMove", fingers(spread))
    touch(browser, "touchEnd", [])


with chromium.start() as browser:
    for slider in ["#aperture input", '[aria-label="Distance"]']:
        for is_slider_first, slant in [(True, 0), (False, 0), (True, 1)]:
            browser.visit_afresh(390, 844, is_phone=True)
            pinch(browser, slider, is_slider_first, slant)
            case = (slider, is_slider_first, slant)
            assert browser.evaluate("visualViewport.scale") > 1.2, f"nothing zoomed: {case}"
            assert browser.evaluate("localStorage.length") == 0, f"a scene changed: {case}"
