#!/usr/bin/env python3
"""Tests that the page fits a narrow phone. Buttons are larger there, which a page test can't show."""
from chromium import MY_STUDY, button, css, run

FOUR_STREETS = (
    "/#study=preflop/both/QQ+,AK/99,87s/22/flop/calls/KK,99/AA,AK,8h7h/QQ,87s"
    "/turn/both/AA/AK//////Kh9h4sAh2c"
)

# One tool has four digits and the others three, which is the most that there can be.
WIDEST_COUNTS = "/#study=A5+/K5+/22+,A2+,K2+,Q2+,J2+,T2+,92+,82+,72+,62+,52+,42+,32//"


def expect_fit(browser):
    width = browser.width
    cut = browser.evaluate(f"""
      [...document.querySelectorAll('.tools button, .tools small, .buttons > button, .repaint button')]
        .filter(part => {{
          const box = part.getBoundingClientRect()
          const holder = part.closest('button').getBoundingClientRect()
          return box.width == 0 || box.left < 0 || box.right > {width}
            || box.bottom > holder.bottom || part.scrollWidth > part.clientWidth
        }})
        .map(part => part.ariaLabel ?? part.textContent)""")
    assert not cut, f"at {width} wide, these aren't whole: {cut}"
    spills = browser.evaluate(f"{css('.tools')}.scrollWidth > {css('.tools')}.clientWidth")
    assert not spills, f"at {width} wide, the tools are wider than their column"
    page_width = browser.evaluate("document.documentElement.scrollWidth")
    assert page_width <= width, f"at {width} wide, the page is {page_width}"


def test_tools_at_320(browser):
    browser.open(size=(320, 568), touch=True, saved=MY_STUDY)
    browser.press(browser.middle(button("Fold the rest")))
    assert browser.counts() == "27 7 1,142", browser.counts()
    expect_fit(browser)
    for address in ["/", FOUR_STREETS]:
        browser.open(address, size=(320, 568), touch=True)
        expect_fit(browser)


def test_every_width(browser):
    # A part is most cramped at the first width of a layout, so those are all here.
    layouts = [408, 423, 516, 520, 531, 556, 900, 1002, 1031, 1100]
    for touch in [True, False]:
        for address in [FOUR_STREETS, WIDEST_COUNTS, "/#study=22+,A2+///AsKs/Qh9h8h7h"]:
            browser.open(address, touch=touch)
            if address == WIDEST_COUNTS:
                browser.activate(css(".hands .figure"))
            for width in [*range(320, 400, 5), *range(400, 900, 40), *layouts]:
                browser.resize(width, 568)
                expect_fit(browser)


run(test_tools_at_320, test_every_width)
