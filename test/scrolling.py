#!/usr/bin/env python3
"""Tests that a finger can always scroll the page without painting, and can still paint."""
import json
import time

from chromium import MY_STUDY, css, labeled, run

SIDEWAYS = [(568, 320), (640, 360), (667, 375), (915, 412)]

LANDMARKS = {
    "Undo": labeled("Undo"),
    "the tools": labeled("Inspect tool"),
    "the first row": labeled("AA"),
    "the last row": labeled("22"),
    "the suits": css(".combo"),
    "the last table": css(".draws tbody tr:last-child"),
}


def drag(browser, start, end):
    """The finger rests before it lifts, so that the page doesn't go on scrolling."""
    browser.finger("touchStart", start, timestamp=(now := time.time() - 0.5))
    for step in [1, 2, 3]:
        point = [a + (b - a) * step / 3 for a, b in zip(start, end)]
        browser.finger("touchMove", point, timestamp=now + step * 0.02)
    browser.finger("touchEnd", timestamp=now + 0.5)
    browser.settle()


def in_sight(browser):
    """The landmarks that are on the screen, with nothing over them."""
    elements = ", ".join(f"[{json.dumps(name)}, {it}]" for name, it in LANDMARKS.items())
    return set(browser.evaluate(f"""[{elements}].filter(([_, element]) => {{
      const box = element.getBoundingClientRect()
      return element.contains(document.elementFromPoint(box.x + box.width / 2, box.y + box.height / 2))
    }}).map(([name]) => name)"""))


def chart_top(browser):
    return browser.box(css(".chart"))["y"]


def open_at_chart(browser, size):
    browser.open(size=size, touch=True, saved=MY_STUDY)
    browser.evaluate(f"{css('.chart')}.scrollIntoView({{ block: 'center' }})")
    browser.settle()


def test_swipes_beside_the_chart(browser):
    for width, height in SIDEWAYS:
        open_at_chart(browser, (width, height))
        before, seen = browser.saved(), set()
        for start, end in [(height - 40, 120)] * 14 + [(40, height - 120)] * 14:
            drag(browser, (30, start), (30, end))
            assert browser.saved() == before, f"at {width} x {height}, a swipe painted"
            seen |= in_sight(browser)
        missed = LANDMARKS.keys() - seen
        assert not missed, f"at {width} x {height}, swipes didn't reach {missed}"


def test_swipe_back_to_the_tools(browser):
    for x in [10, 800]:
        browser.open(size=(915, 412), touch=True, saved=MY_STUDY)
        start = browser.middle(labeled("Call tool"))
        drag(browser, start, (start[0], 5))
        drag(browser, (x, 100), (x, 400))
        assert "the tools" in in_sight(browser), f"a swipe down at {x} didn't bring the tools back"


def test_drag_paints(browser):
    for size in [(640, 360), (915, 412)]:
        browser.open(size=size, touch=True, saved=MY_STUDY)
        browser.evaluate(f"{labeled('AJo')}.scrollIntoView({{ block: 'center' }})")
        browser.settle()
        top = chart_top(browser)
        drag(browser, browser.middle(labeled("AQo")), browser.middle(labeled("ATo")))
        assert (browser.counts(), chart_top(browser)) == ("63 7 6", top), browser.counts()
        browser.evaluate(f"{labeled('Undo')}.click()")
        browser.settle()
        assert browser.counts() == "27 7 6", browser.counts()


run(test_swipes_beside_the_chart, test_swipe_back_to_the_tools, test_drag_paints)
