#!/usr/bin/env python3
"""Tests the longest link, and what Share says. A page test's browser never refuses to copy."""
import itertools

from chromium import css, labeled, run


def test_share(browser):
    for setting, expected in [
        ("granted", "Copied a link to this study."),
        ("denied", "This browser wouldn't copy the link. You can copy the ranges from Text."),
    ]:
        browser.open()
        for without_sanitizing in [False, True]:
            permission = {"name": "clipboard-write", "allowWithoutSanitization": without_sanitizing}
            browser.call(
                "Browser.setPermission", permission=permission, setting=setting, **browser.context
            )
        browser.press(browser.middle(labeled("Share")))
        said = browser.wait_for(f"{css('.toast')}?.textContent").rstrip("× ")
        assert said == expected, f"with copying {setting}, Share said: {said}"


def test_longest_link(browser):
    def wait_for_streets(expected):
        names = "[...document.querySelectorAll('[role=tab] .size')].map(size => size.textContent)"
        browser.wait_for(f"{names}.join(' ') == '{expected}'")

    # Every cell has both raises and calls, so each street lists all 1,326 combinations singly.
    deck = [rank + suit for rank in "AKQJT98765432" for suit in "shdc"]
    combos = [high + low for high, low in itertools.combinations(deck, 2)]
    raises = [combo for combo in combos if combo[1] == "s"]
    calls = [combo for combo in combos if combo[1] != "s"]
    chart = f"{','.join(raises)}/{','.join(calls)}/"
    plans = "".join(f"{stage}/both/{chart}/" for stage in ["preflop", "flop", "turn"])
    browser.open(f"/#study={plans}{chart}//Kh9h4sAh")
    wait_for_streets("1,326 1,176 1,128 1,128")

    browser.activate(labeled("2 of clubs"))
    browser.wait_for("location.hash.endsWith('2c') && location.hash.length > 26000")
    browser.open("/" + browser.evaluate("location.hash"))
    wait_for_streets("1,326 1,176 1,128 1,081")

    def paste_board(text):
        browser.evaluate(f"{labeled('Board')}.select()")
        browser.call("Input.insertText", text=text)

    browser.activate(labeled("Text"))
    browser.wait_for(f"{labeled('Board')}?.value == 'Kh 9h 4s Ah 2c'")
    paste_board("[Qd 7c 2s] " * 10_000)
    browser.wait_for(f"{css('.objection')}.textContent.includes('only 5 places')")
    paste_board("[Qd 7c] xx [10s]")
    browser.call("Input.dispatchKeyEvent", type="keyDown", key="Enter", text="\r")
    wait_for_streets("1,326 1,225 1,176 1,176")
    browser.wait_for("location.hash.endsWith('/Qd7cxxTs') && location.hash.length > 26000")


run(test_share, test_longest_link)
