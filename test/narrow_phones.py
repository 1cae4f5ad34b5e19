#!/usr/bin/env python3
"""Tests that the page fits a narrow phone. Buttons are larger there, which a page test can't show."""
from chromium import MY_STUDY, button, css, run

FOUR_STREETS = (
    "/#study=preflop/both/QQ+,AK/99,87s/22/flop/calls/KK,99/AA,AK,8h7h/QQ,87s"
    "/turn/both/AA/AK//////Kh9h4sAh2c"
)

# One tool has four digits and the others three, which is the most that there can be.
WIDEST_COUNTS = "/#study=A5+/K5+/22+,A2+,K2+,Q2+,J2+,T2+,92+,82+,72+,62+,52+,42+,32//"

# A part is most cramped at the first width of a layout. With a mouse, a scrollbar takes 15 pixels,
# so the tools' layouts in brush.css begin that much later.
LAYOUT_STARTS = [
    408,  # Each count is beside its tool's name, by touch.
    423,  # The same, by mouse.
    516,  # Erase and Inspect have their names, by touch.
    520,  # The top buttons, the streets and the verdicts lose their phone's layout.
    531,  # Erase and Inspect have their names, by mouse.
    556,  # The tools have their full padding, by touch.
    900,  # The page has two columns.
    1002,  # In two columns, Erase and Inspect have their names, by touch.
    1031,  # The same, on a touch screen where the chart's column has a scrollbar.
    1079,  # In two columns, the tools have their full padding, by touch.
    1100,  # In two columns, the Follow buttons and their hint share a row.
]


def expect_fit(browser):
    width = browser.width
    cut = browser.evaluate(f"""
      [...document.querySelectorAll('.tools button, .tools small, .buttons > button, .repaint button')]
        .filter(part => {{
          const box = part.getBoundingClientRect()
          const holder = part.closest('button').getBoundingClientRect()
          return box.width == 0 || box.left < 0 || box.right > {width}
            || box.bottom > holder.bottom || part.scrollWidth > part.clientWidth
        }})
        .map(part => part.ariaLabel ?? part.textContent)""")
    assert not cut, f"at {width} wide, these aren't whole: {cut}"
    spills = browser.evaluate(f"{css('.tools')}.scrollWidth > {css('.tools')}.clientWidth")
    assert not spills, f"at {width} wide, the tools are wider than their column"
    page_width = browser.evaluate("document.documentElement.scrollWidth")
    assert page_width <= width, f"at {width} wide, the page is {page_width}"


def test_tools_at_320(browser):
    browser.open(size=(320, 568), touch=True, saved=MY_STUDY)
    browser.press(browser.middle(button("Fold the rest")))
    browser.expect_counts("27 7 1,142", "Fold the rest")
    expect_fit(browser)
    for address in ["/", FOUR_STREETS]:
        browser.open(address, size=(320, 568), touch=True)
        expect_fit(browser)


def test_every_width(browser):
    for touch in [True, False]:
        for address in [FOUR_STREETS, WIDEST_COUNTS, "/#study=22+,A2+///AsKs/Qh9h8h7h"]:
            browser.open(address, touch=touch)
            if address == WIDEST_COUNTS:
                browser.activate(css(".hands .figure"))
            for width in [*range(320, 400, 5), *range(400, 900, 40), *LAYOUT_STARTS]:
                browser.resize(width, 568)
                expect_fit(browser)


run(test_tools_at_320, test_every_width)
