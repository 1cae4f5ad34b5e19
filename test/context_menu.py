#!/usr/bin/env python3
"""Tests that a context menu is held back only in mid-stroke, which a page test can't see."""
from chromium import labeled, run


def test_context_menu(browser):
    def menu_opens():
        # dispatchEvent gives false if a handler prevented the default, which is to open the menu.
        event = "new PointerEvent('contextmenu', { bubbles: true, cancelable: true })"
        return browser.evaluate(f"{labeled('AA')}.dispatchEvent({event})")

    browser.open()
    assert menu_opens(), "a menu was held back before any stroke"
    browser.mouse("mousePressed", browser.middle(labeled("AA")))
    assert not menu_opens(), "a menu opened in mid-stroke"
    browser.mouse("mouseReleased", browser.middle(labeled("AA")))
    assert menu_opens(), "a menu was held back after the stroke"


run(test_context_menu)
