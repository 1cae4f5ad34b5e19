#!/usr/bin/env python3
"""Tests that the page can always be scrolled, that scrolling never paints, and that a drag does."""
import json
import sys
import time

from chromium import MY_STUDY, css, labeled, run

SIDEWAYS = [(568, 320), (640, 360), (667, 375), (915, 412)]

# The most cramped screen for each place that the room to swipe can be.
SCREENS = [(320, 320), (424, 320), (320, 424), (900, 520)]

# slow/every_screen.sh adds these, which include the other side of each change of layout.
MORE_SCREENS = SIDEWAYS + [
    (360, 360), (423, 320), (320, 423), (320, 568), (375, 553), (600, 600), (740, 360), (899, 412),
    (900, 320), (900, 519), (1024, 600), (1024, 690), (1024, 768),
]

# Gives the stretches of the screen, across it and down it, where a finger can land and scroll the
# chart without grazing it. Each is its two ends, and is at least 44 pixels long.
FIND_LANES = """() => {
  const chart = document.querySelector('.chart'), box = chart.getBoundingClientRect()
  let scroller = chart.parentNode
  while (scroller != document.documentElement && getComputedStyle(scroller).overflowY != 'auto')
    scroller = scroller.parentNode
  const lanes = []
  const scan = (length, point) => {
    const hits = Array.from({ length }, (_, at) => document.elementFromPoint(...point(at)))
    const is_free = at => scroller.contains(hits[at])
      && !hits.slice(Math.max(at - 15, 0), at + 16).some(hit => chart.contains(hit))
    for (let start = 0, at = 0; at <= length; at++) {
      if (at < length && is_free(at)) continue
      if (at - start >= 44) lanes.push([point(start), point(at - 1)])
      start = at + 1
    }
  }
  scan(innerHeight, y => [box.x + box.width / 2, y])
  if (box.top < innerHeight / 2 && box.bottom > innerHeight / 2)
    scan(innerWidth, x => [x, innerHeight / 2])
  return lanes
}"""

LANDMARKS = {
    "Undo": labeled("Undo"),
    "the tools": labeled("Inspect tool"),
    "the first row": labeled("AA"),
    "the last row": labeled("22"),
    "the suits": css(".combo"),
    "the last table": css(".draws tbody tr:last-child"),
}


def drag(browser, start, end):
    """The finger rests before it lifts, so that the page doesn't go on scrolling."""
    browser.finger("touchStart", start, timestamp=(now := time.time() - 0.5))
    for step in [1, 2, 3]:
        point = [a + (b - a) * step / 3 for a, b in zip(start, end)]
        browser.finger("touchMove", point, timestamp=now + step * 0.02)
    browser.finger("touchEnd", timestamp=now + 0.5)
    browser.settle()


def in_sight(browser):
    """The landmarks that are on the screen, with nothing over them."""
    elements = ", ".join(f"[{json.dumps(name)}, {it}]" for name, it in LANDMARKS.items())
    return set(browser.evaluate(f"""[{elements}].filter(([_, element]) => {{
      const box = element.getBoundingClientRect()
      return element.contains(document.elementFromPoint(box.x + box.width / 2, box.y + box.height / 2))
    }}).map(([name]) => name)"""))


def chart_top(browser):
    return browser.box(css(".chart"))["y"]


def open_at_chart(browser, size):
    browser.open(size=size, touch=True, saved=MY_STUDY)
    browser.evaluate(f"{css('.chart')}.scrollIntoView({{ block: 'center' }})")
    browser.settle()


def tour(browser, choose_start):
    """Swipes to the last table and back to Undo. `choose_start` is given -1 for up, or 1 for down."""
    where = f"at {browser.width} x {browser.height}"
    before, seen = browser.saved(), set()
    for direction, goal in [(-1, "the last table"), (1, "Undo")]:
        for _ in range(30):
            x, y = choose_start(direction)
            end = y + direction * browser.height * 0.7
            drag(browser, (x, y), (x, min(max(end, 0), browser.height - 1)))
            assert browser.saved() == before, f"{where}, a swipe painted"
            seen |= (sights := in_sight(browser))
            if goal in sights:
                break
    missed = LANDMARKS.keys() - seen
    assert not missed, f"{where}, swipes didn't reach {missed}"


def test_swipes_beside_the_chart(browser):
    for width, height in SIDEWAYS:
        open_at_chart(browser, (width, height))
        tour(browser, lambda direction: (30, height / 2 - direction * (height / 2 - 20)))


def test_swipe_back_to_the_tools(browser):
    for x in [10, 800]:
        browser.open(size=(915, 412), touch=True, saved=MY_STUDY)
        start = browser.middle(labeled("Call tool"))
        drag(browser, start, (start[0], 5))
        drag(browser, (x, 100), (x, 400))
        assert "the tools" in in_sight(browser), f"a swipe down at {x} didn't bring the tools back"


def test_drag_paints(browser):
    for size in [(640, 360), (915, 412)]:
        browser.open(size=size, touch=True, saved=MY_STUDY)
        browser.evaluate(f"{labeled('AJo')}.scrollIntoView({{ block: 'center' }})")
        browser.settle()
        top = chart_top(browser)
        drag(browser, browser.middle(labeled("AQo")), browser.middle(labeled("ATo")))
        browser.expect_counts("63 7 6", f"a drag at {size}")
        assert chart_top(browser) == top, f"at {size}, a drag scrolled the chart"
        browser.activate(labeled("Undo"))
        browser.expect_counts("27 7 6", "Undo")


def catch_gliding_chart(browser):
    """Flicks the chart down the screen, and swipes on it. Says whether it was still moving then."""
    browser.open(size=(375, 667), touch=True, saved=MY_STUDY)
    browser.evaluate("scrollTo(0, 560)")
    browser.settle()
    browser.evaluate("""
      addEventListener('scrollend', () => window.has_stopped = true)
      addEventListener('pointerdown', event => {
        window.was_caught = !window.has_stopped && event.target.closest('.chart') != null
      })""")
    now = time.time()
    browser.finger("touchStart", (180, 100), timestamp=now)
    for step in range(1, 5):
        browser.finger("touchMove", (180, 100 + step * 40), timestamp=now + step * 0.03)
    browser.finger("touchEnd", timestamp=now + 0.13)
    browser.finger("touchStart", (180, 60))
    browser.finger("touchMove", (180, 120))
    browser.finger("touchEnd")
    browser.settle()
    return browser.evaluate("was_caught")


def test_finger_on_a_gliding_chart(browser):
    # A busy machine may be too late with the second finger.
    assert any(catch_gliding_chart(browser) for _ in range(10)), "the chart was never caught"
    browser.expect_counts("27 7 6", "stopping the page")

    browser.press(browser.middle(labeled("33")))
    browser.expect_counts("33 7 6", "a tap on the resting chart")


def test_wheel_during_a_press(browser):
    for size in [(800, 600), (1280, 500)]:
        browser.open(size=size, saved=MY_STUDY)
        point, top = browser.middle(labeled("AJs")), chart_top(browser)
        browser.mouse("mousePressed", point)
        browser.mouse("mouseWheel", point, deltaX=0, deltaY=150)
        browser.wait_for(f"{css('.chart')}.getBoundingClientRect().y < {top - 140}")
        browser.settle()
        for nudge in [1, 2]:
            browser.mouse("mouseMoved", (point[0] + nudge, point[1]), buttons=1)
        browser.mouse("mouseReleased", point)
        browser.settle()
        browser.expect_counts("31 7 6", f"the wheel at {size}")
        browser.activate(labeled("Undo"))
        browser.expect_counts("27 7 6", "Undo")


def start_in_a_lane(browser, direction):
    """The end of a lane that leaves the most room to swipe, which is often next to the chart."""
    ends = [end for lane in browser.evaluate(f"({FIND_LANES})()") for end in lane]
    where = f"at {browser.width} x {browser.height}, with the chart's top at {chart_top(browser)}"
    assert ends, f"{where}, there's no room to swipe"
    return min(ends, key=lambda end: end[1] * direction)


def test_every_screen(browser):
    for size in SCREENS + (MORE_SCREENS if "--all" in sys.argv else []):
        open_at_chart(browser, size)
        cell = browser.box(labeled("AA"))
        assert min(cell["width"], cell["height"]) >= 21.3, f"at {size}, the cells are too small"
        tour(browser, lambda direction: start_in_a_lane(browser, direction))


run(
    test_swipes_beside_the_chart,
    test_swipe_back_to_the_tools,
    test_drag_paints,
    test_finger_on_a_gliding_chart,
    test_wheel_during_a_press,
    test_every_screen,
)
