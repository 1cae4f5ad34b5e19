#!/usr/bin/env python3
"""Tests how wide the chart is on each kind of screen, and where the page's columns change."""
from chromium import MY_STUDY, css, labeled, run


def test_chart_widths(browser):
    for size, touch, expected in [
        ((1280, 800), False, 500),
        ((1920, 1080), False, 768),
        ((320, 320), True, 304),
        ((390, 664), True, 374),
        ((640, 360), True, 520),
        ((915, 412), True, 640),
    ]:
        browser.open(size=size, touch=touch, saved=MY_STUDY)
        width = browser.box(css(".chart"))["width"]
        assert width == expected, f"at {size}, the chart is {width} wide"


def test_pinned_bar_follows_the_columns(browser):
    # app.css and spotlight.css each have the query for one column, and these are its edges.
    for size, touch, is_one_column in [
        ((900, 519), True, True),
        ((900, 520), True, False),
        ((899, 520), True, True),
        ((900, 519), False, False),
        ((899, 800), False, True),
    ]:
        browser.open(size=size, touch=touch, saved=MY_STUDY)
        browser.activate(labeled("Chart: Set, 9"))
        chart, felt, bar = (browser.box(css(part)) for part in [".chart", ".felt", ".pinned"])
        is_fixed = browser.evaluate(f"getComputedStyle({css('.pinned')}).position == 'fixed'")
        where = f"at {size} by {'touch' if touch else 'mouse'}"
        assert is_fixed == is_one_column, f"{where}, the bar is placed for the other layout"
        if is_one_column:
            assert felt["top"] > chart["bottom"], f"{where}, the cards aren't under the chart"
            assert bar["bottom"] == size[1], f"{where}, the bar isn't at the foot of the screen"
        else:
            assert felt["left"] > chart["right"], f"{where}, the cards aren't beside the chart"
            assert 0 <= bar["top"] - chart["bottom"] < 10, f"{where}, the bar isn't under the chart"


run(test_chart_widths, test_pinned_bar_follows_the_columns)
