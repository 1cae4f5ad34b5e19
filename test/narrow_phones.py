#!/usr/bin/env python3
"""Tests that the page fits a narrow phone. Buttons are larger there, which a page test can't show."""
from chromium import MY_STUDY, button, run

FOUR_STREETS = (
    "/#study=preflop/both/QQ+,AK/99,87s/22/flop/calls/KK,99/AA,AK,8h7h/QQ,87s"
    "/turn/both/AA/AK//////Kh9h4sAh2c"
)


def expect_fit(browser):
    width = browser.width
    cut = browser.evaluate(f"""
      [...document.querySelectorAll('.tools button, .tools small, .buttons > button, .repaint button')]
        .filter(part => {{
          const box = part.getBoundingClientRect()
          const holder = part.closest('button').getBoundingClientRect()
          return box.width == 0 || box.left < 0 || box.right > {width}
            || box.bottom > holder.bottom || part.scrollWidth > part.clientWidth
        }})
        .map(part => part.ariaLabel ?? part.textContent)""")
    assert not cut, f"at {width} wide, these aren't whole: {cut}"
    page_width = browser.evaluate("document.documentElement.scrollWidth")
    assert page_width <= width, f"at {width} wide, the page is {page_width}"


def test_tools_at_320(browser):
    browser.open(size=(320, 568), touch=True, saved=MY_STUDY)
    browser.press(browser.middle(button("Fold the rest")))
    assert browser.counts() == "27 7 1,142", browser.counts()
    expect_fit(browser)
    for address in ["/", FOUR_STREETS]:
        browser.open(address, size=(320, 568), touch=True)
        expect_fit(browser)


run(test_tools_at_320)
