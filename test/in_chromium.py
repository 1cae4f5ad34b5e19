#!/usr/bin/env python3
"""Tests the built site on its longest link, and for two things that a page test can't reach.

A page test's browser never refuses to copy, and doesn't say whether a context menu was held back.
So this drives Chromium itself, over the DevTools pipe.
"""
import contextlib
import functools
import http.server
import itertools
import json
import os
import shutil
import signal
import subprocess
import sys
import tempfile
import threading
import time

TIME_LIMIT_SECONDS = 120


class Browser:
    def __init__(self, process):
        self.process = process
        self.session = {}
        self.last_id = 0
        tab = self.call("Target.createTarget", url="about:blank")
        self.session = self.call("Target.attachToTarget", flatten=True, **tab)

    def call(self, method, **params):
        self.last_id += 1
        request = {"id": self.last_id, "method": method, "params": params, **self.session}
        self.process.stdin.write(json.dumps(request).encode() + b"\0")
        self.process.stdin.flush()
        while (reply := self.next_message()).get("id") != self.last_id:
            pass
        assert "error" not in reply, reply
        return reply["result"]

    def next_message(self):
        message = b""
        while (byte := self.process.stdout.read(1)) != b"\0":
            assert byte, "Chromium has gone"
            message += byte
        return json.loads(message)

    def evaluate(self, script):
        reply = self.call("Runtime.evaluate", expression=script, returnByValue=True)
        assert "exceptionDetails" not in reply, reply
        return reply["result"].get("value")

    def wait_for(self, script):
        while not (value := self.evaluate(script)):
            time.sleep(0.05)
        return value

    def open(self, url):
        self.call("Page.navigate", url="about:blank")
        self.call("Page.navigate", url=url)
        self.wait_for(f"{labeled('AA')} != null")

    def mouse(self, event, label):
        box = self.evaluate(f"{labeled(label)}.getBoundingClientRect().toJSON()")
        x, y = box["x"] + box["width"] / 2, box["y"] + box["height"] / 2
        self.call("Input.dispatchMouseEvent", type=event, button="left", clickCount=1, x=x, y=y)


def labeled(label):
    return f"document.querySelector('[aria-label={label}]')"


@contextlib.contextmanager
def start_browser():
    names = [os.environ.get("CHROME"), os.environ.get("CHROME_PATH"), "chromium", "google-chrome"]
    chromium = next((name for name in names if name and shutil.which(name)), None)
    assert chromium, "this test needs Chromium, on PATH or in CHROME_PATH"
    with tempfile.TemporaryDirectory(ignore_cleanup_errors=True) as profile:
        # It only loads this site, and its sandbox won't start in a container.
        flags = ["--headless", "--no-sandbox", "--window-size=1280,800", "--remote-debugging-pipe"]
        # The pipe is files 3 and 4.
        command = ["sh", "-c", 'exec "$@" 3<&0 4>&1 </dev/null >/dev/null 2>&1', "sh", chromium]
        with subprocess.Popen(
            [*command, *flags, f"--user-data-dir={profile}"],
            stdin=subprocess.PIPE,
            stdout=subprocess.PIPE,
        ) as process:
            try:
                yield Browser(process)
            finally:
                process.terminate()


def serve_site():
    files = functools.partial(http.server.SimpleHTTPRequestHandler, directory=os.environ["SITE"])
    server = http.server.ThreadingHTTPServer(("127.0.0.1", 0), files)
    threading.Thread(target=server.serve_forever, daemon=True).start()
    return f"http://127.0.0.1:{server.server_port}"


def test_context_menu(browser, site):
    def menu_opens():
        # dispatchEvent gives false if a handler prevented the default, which is to open the menu.
        event = "new PointerEvent('contextmenu', { bubbles: true, cancelable: true })"
        return browser.evaluate(f"{labeled('AA')}.dispatchEvent({event})")

    browser.open(site)
    assert menu_opens(), "a menu was held back before any stroke"
    browser.mouse("mousePressed", "AA")
    assert not menu_opens(), "a menu opened in mid-stroke"
    browser.mouse("mouseReleased", "AA")
    assert menu_opens(), "a menu was held back after the stroke"


def test_share(browser, site):
    for setting, expected in [
        ("granted", "Copied a link to this study."),
        ("denied", "This browser wouldn't copy the link. You can copy the ranges from Text."),
    ]:
        browser.open(site)
        for without_sanitizing in [False, True]:
            permission = {"name": "clipboard-write", "allowWithoutSanitization": without_sanitizing}
            browser.call("Browser.setPermission", permission=permission, setting=setting)
        browser.mouse("mousePressed", "Share")
        browser.mouse("mouseReleased", "Share")
        said = browser.wait_for("document.querySelector('.toast')?.textContent").rstrip("× ")
        assert said == expected, f"with copying {setting}, Share said: {said}"


def test_longest_link(browser, site):
    def wait_for_streets(expected):
        names = "[...document.querySelectorAll('[role=tab] .size')].map(size => size.textContent)"
        browser.wait_for(f"{names}.join(' ') == '{expected}'")

    # Every cell has both raises and calls, so each street lists all 1,326 combinations singly.
    deck = [rank + suit for rank in "AKQJT98765432" for suit in "shdc"]
    combos = [high + low for high, low in itertools.combinations(deck, 2)]
    raises = [combo for combo in combos if combo[1] == "s"]
    calls = [combo for combo in combos if combo[1] != "s"]
    chart = f"{','.join(raises)}/{','.join(calls)}/"
    plans = "".join(f"{stage}/both/{chart}/" for stage in ["preflop", "flop", "turn"])
    browser.open(f"{site}/#study={plans}{chart}//Kh9h4sAh")
    wait_for_streets("1,326 1,176 1,128 1,128")

    browser.evaluate("""document.querySelector('[aria-label="2 of clubs"]').click()""")
    browser.wait_for("location.hash.endsWith('2c') && location.hash.length > 26000")
    browser.open(browser.evaluate("location.href"))
    wait_for_streets("1,326 1,176 1,128 1,081")

    def paste_board(text):
        browser.evaluate(f"{labeled('Board')}.select()")
        browser.call("Input.insertText", text=text)

    browser.evaluate(f"{labeled('Text')}.click()")
    browser.wait_for(f"{labeled('Board')}?.value == 'Kh 9h 4s Ah 2c'")
    paste_board("[Qd 7c 2s] " * 10_000)
    browser.wait_for("document.querySelector('.objection').textContent.includes('only 5 places')")
    paste_board("[Qd 7c] xx [10s]")
    browser.call("Input.dispatchKeyEvent", type="keyDown", key="Enter", text="\r")
    wait_for_streets("1,326 1,225 1,176 1,176")
    browser.wait_for("location.hash.endsWith('/Qd7cxxTs') && location.hash.length > 26000")


def main():
    signal.signal(signal.SIGALRM, lambda *_: sys.exit("the test ran out of time"))
    signal.alarm(TIME_LIMIT_SECONDS)
    with start_browser() as browser:
        site = serve_site()
        test_context_menu(browser, site)
        test_share(browser, site)
        test_longest_link(browser, site)


main()
