#!/usr/bin/env python3
"""Tests the built site on its longest link, and for two things that a page test can't reach.

A page test's browser never refuses to copy, and doesn't say whether a context menu was held back.
So this drives Chromium itself, over the DevTools pipe.
"""
import itertools

from chromium import labeled, run


def test_context_menu(browser):
    def menu_opens():
        # dispatchEvent gives false if a handler prevented the default, which is to open the menu.
        event = "new PointerEvent('contextmenu', { bubbles: true, cancelable: true })"
        return browser.evaluate(f"{labeled('AA')}.dispatchEvent({event})")

    browser.open()
    assert menu_opens(), "a menu was held back before any stroke"
    browser.mouse("mousePressed", browser.middle(labeled("AA")))
    assert not menu_opens(), "a menu opened in mid-stroke"
    browser.mouse("mouseReleased", browser.middle(labeled("AA")))
    assert menu_opens(), "a menu was held back after the stroke"


def test_share(browser):
    for setting, expected in [
        ("granted", "Copied a link to this study."),
        ("denied", "This browser wouldn't copy the link. You can copy the ranges from Text."),
    ]:
        browser.open()
        for without_sanitizing in [False, True]:
            permission = {"name": "clipboard-write", "allowWithoutSanitization": without_sanitizing}
            browser.call(
                "Browser.setPermission", permission=permission, setting=setting, **browser.context
            )
        browser.mouse("mousePressed", browser.middle(labeled("Share")))
        browser.mouse("mouseReleased", browser.middle(labeled("Share")))
        said = browser.wait_for("document.querySelector('.toast')?.textContent").rstrip("× ")
        assert said == expected, f"with copying {setting}, Share said: {said}"


def test_longest_link(browser):
    def wait_for_streets(expected):
        names = "[...document.querySelectorAll('[role=tab] .size')].map(size => size.textContent)"
        browser.wait_for(f"{names}.join(' ') == '{expected}'")

    # Every cell has both raises and calls, so each street lists all 1,326 combinations singly.
    deck = [rank + suit for rank in "AKQJT98765432" for suit in "shdc"]
    combos = [high + low for high, low in itertools.combinations(deck, 2)]
    raises = [combo for combo in combos if combo[1] == "s"]
    calls = [combo for combo in combos if combo[1] != "s"]
    chart = f"{','.join(raises)}/{','.join(calls)}/"
    plans = "".join(f"{stage}/both/{chart}/" for stage in ["preflop", "flop", "turn"])
    browser.open(f"/#study={plans}{chart}//Kh9h4sAh")
    wait_for_streets("1,326 1,176 1,128 1,128")

    browser.evaluate("""document.querySelector('[aria-label="2 of clubs"]').click()""")
    browser.wait_for("location.hash.endsWith('2c') && location.hash.length > 26000")
    browser.open("/" + browser.evaluate("location.hash"))
    wait_for_streets("1,326 1,176 1,128 1,081")

    def paste_board(text):
        browser.evaluate(f"{labeled('Board')}.select()")
        browser.call("Input.insertText", text=text)

    browser.evaluate(f"{labeled('Text')}.click()")
    browser.wait_for(f"{labeled('Board')}?.value == 'Kh 9h 4s Ah 2c'")
    paste_board("[Qd 7c 2s] " * 10_000)
    browser.wait_for("document.querySelector('.objection').textContent.includes('only 5 places')")
    paste_board("[Qd 7c] xx [10s]")
    browser.call("Input.dispatchKeyEvent", type="keyDown", key="Enter", text="\r")
    wait_for_streets("1,326 1,225 1,176 1,176")
    browser.wait_for("location.hash.endsWith('/Qd7cxxTs') && location.hash.length > 26000")


run(test_context_menu, test_share, test_longest_link)
