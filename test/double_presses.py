#!/usr/bin/env python3
"""Tests that a double press of a button that goes away does just what one press does."""
import time

from chromium import MY_STUDY, button, labeled, run

CALLS = {"call": "22+"}
PHONE = {"size": (375, 553), "touch": True}
MEDIUM_RAISES = labeled("Raise: Medium, 6")


def press_twice(browser, element):
    browser.press(browser.middle(element), browser.middle(element))


def expect_counts(browser, expected, after):
    assert browser.counts() == expected, f"after {after}, the tools read {browser.counts()}"


def test_text_buttons(browser):
    for screen in [{"size": (860, 800)}, PHONE]:
        for name in ["Cancel", "Paint the chart"]:
            browser.open(saved=CALLS, **screen)
            browser.activate(labeled("Text"))
            press_twice(browser, button(name))
            expect_counts(browser, "0 78 0", f"{name} on {screen}")
            time.sleep(1)
            browser.press(browser.middle(labeled("64o")))
            expect_counts(browser, "12 78 0", "a later press on 64o")


def test_pinned_bar(browser):
    browser.open(size=(800, 700), saved=MY_STUDY)
    browser.activate(MEDIUM_RAISES)
    press_twice(browser, labeled("Make these Call"))
    expect_counts(browser, "21 13 6", "Call")
    browser.activate(labeled("Undo"))
    expect_counts(browser, "27 7 6", "Undo")

    browser.open(saved=MY_STUDY, **PHONE)
    browser.activate(MEDIUM_RAISES)
    press_twice(browser, labeled("Unpin"))
    expect_counts(browser, "27 7 6", "Unpin")


def test_quick_presses_on_the_chart(browser):
    for screen in [{}, PHONE]:
        browser.open(saved=MY_STUDY, **screen)
        browser.press(browser.middle(labeled("JJ")), browser.middle(labeled("TT")))
        expect_counts(browser, "39 7 6", "JJ and TT")
        press_twice(browser, labeled("JTs"))
        expect_counts(browser, "43 7 6", "JTs")


run(test_text_buttons, test_pinned_bar, test_quick_presses_on_the_chart)
