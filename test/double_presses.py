#!/usr/bin/env python3
"""Tests that a double press of a button that goes away does just what one press does."""
import sys
import time

from chromium import MY_STUDY, button, css, labeled, run

CALLS = {"call": "22+"}
PHONE = {"size": (375, 553), "touch": True}
MEDIUM_RAISES = labeled("Raise: Medium, 6")


def press_twice(browser, element):
    browser.press(browser.middle(element), browser.middle(element))


def test_text_buttons(browser):
    for screen in [{"size": (860, 800)}, PHONE]:
        for name in ["Cancel", "Paint the chart"]:
            browser.open(saved=CALLS, **screen)
            browser.activate(labeled("Text"))
            press_twice(browser, button(name))
            browser.expect_counts("0 78 0", f"{name} on {screen}")
            time.sleep(1)
            browser.press(browser.middle(labeled("64o")))
            browser.expect_counts("12 78 0", "a later press on 64o")


def test_pinned_bar(browser):
    browser.open(size=(800, 700), saved=MY_STUDY)
    browser.activate(MEDIUM_RAISES)
    press_twice(browser, labeled("Make these Call"))
    browser.expect_counts("21 13 6", "Call")
    browser.activate(labeled("Undo"))
    browser.expect_counts("27 7 6", "Undo")

    browser.open(saved=MY_STUDY, **PHONE)
    browser.activate(MEDIUM_RAISES)
    press_twice(browser, labeled("Unpin"))
    browser.expect_counts("27 7 6", "Unpin")


def test_quick_presses_on_the_chart(browser):
    for screen in [{}, PHONE]:
        browser.open(saved=MY_STUDY, **screen)
        browser.press(browser.middle(labeled("JJ")), browser.middle(labeled("TT")))
        browser.expect_counts("39 7 6", "JJ and TT")
        press_twice(browser, labeled("JTs"))
        browser.expect_counts("43 7 6", "JTs")


def test_quick_press_after_a_button(browser):
    for screen in [{"size": (860, 800)}, PHONE]:
        # The tool stays, so even a press that's right beside it is meant for the chart.
        browser.open(saved=MY_STUDY, **screen)
        tool, cell = browser.box(labeled("Call tool")), browser.box(labeled("A9s"))
        x = cell["x"] + cell["width"] / 2
        browser.press((x, tool["bottom"] - 4), (x, cell["top"] + 8))
        browser.expect_counts("27 10 6", "Call and A9s")

        browser.activate(labeled("Text"))
        browser.press(browser.middle(button("Cancel")), browser.middle(labeled("JJ")))
        browser.expect_counts("27 16 6", "Cancel and JJ")


# Each is an address, the button that brings another up, and that other, which goes when it's pressed.
FLOATING = [
    ("/", labeled("Text"), button("Cancel")),
    ("/", labeled("Text"), button("Paint the chart")),
    ("/", labeled("Guide"), button("Close")),
    ("/", MEDIUM_RAISES, labeled("Make these Fold")),
    ("/", MEDIUM_RAISES, labeled("Unpin")),
    ("/#study=K", None, css(".toast button")),
]
IN_THE_PAGE = [
    ("/", button("Examples"), button("Big cards on a low flop")),
    ("/", button("Examples"), button("From preflop to the river")),
    ("/#study=AA////", None, button("Keep as mine")),
    ("/#study=AA////", None, button("Back to mine")),
    ("/", MEDIUM_RAISES, labeled("Unpin")),
    ("/", None, labeled("Take back the 9 of hearts")),
    ("/", None, labeled("Text")),
]

# All that a press could change, apart from the save.
STATE = """[
  location.hash,
  document.querySelectorAll('dialog[open], .pinned').length,
  [...document.querySelectorAll('[aria-pressed=true], [aria-current=true], [aria-selected=true], .next')]
    .map(chosen => chosen.ariaLabel ?? chosen.textContent),
]"""


def outcome(browser, screen, case, beneath, drifts):
    address, opener, target = case
    browser.open(address, saved=MY_STUDY, **screen)
    if opener:
        browser.activate(opener)
    browser.evaluate(f"{target}.scrollIntoView({{ block: 'nearest' }})")
    x, y = browser.middle(target)
    if beneath:
        browser.evaluate(f"scrollBy(0, {browser.middle(css(beneath))[1] - y})")
    browser.settle()
    x, y = browser.middle(target)
    browser.press(*[(x + drift, y - drift) for drift in drifts])
    return browser.saved(), browser.evaluate(STATE)


def test_every_button_that_goes(browser):
    screens, floors = [PHONE], [".chart"]
    # slow/every_screen.sh asks for these.
    if "--all" in sys.argv:
        screens += [{"size": (860, 800)}, {"size": (640, 360), "touch": True}]
        floors += [".combos", ".deck", ".caption-slot"]
    cases = [(case, floor) for case in FLOATING for floor in floors]
    cases += [(case, None) for case in IN_THE_PAGE]
    wrong = []
    for screen in screens:
        # A second press doesn't land just where the first did.
        drift = 12 if screen.get("touch") else 2
        for case, beneath in cases:
            once, twice = (outcome(browser, screen, case, beneath, it) for it in ([0], [0, drift]))
            if once != twice:
                wrong.append(f"{case[2]} over {beneath} on {screen}: {twice}, and not {once}")
    assert not wrong, "\n".join(wrong)


run(
    test_text_buttons,
    test_pinned_bar,
    test_quick_presses_on_the_chart,
    test_quick_press_after_a_button,
    test_every_button_that_goes,
)
