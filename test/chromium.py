"""Drives the built site in Chromium, over the DevTools pipe, for the scripts in this folder."""
import contextlib
import functools
import http.server
import json
import math
import os
import shutil
import signal
import subprocess
import sys
import tempfile
import threading
import time

TIME_LIMIT_SECONDS = 480
KEY = "poker-range-study"

# Raise 27, Call 7 and Fold 6.
MY_STUDY = {"raise": "QQ+, AK", "call": "99, 87s", "fold": "22", "board": "Kh9h4s"}


class Browser:
    def __init__(self, process, site):
        self.process = process
        self.site = site
        self.session = {}
        self.context = None
        self.last_id = 0

    def call(self, method, **params):
        self.last_id += 1
        request = {"id": self.last_id, "method": method, "params": params, **self.session}
        self.process.stdin.write(json.dumps(request).encode() + b"\0")
        self.process.stdin.flush()
        while (reply := self.next_message()).get("id") != self.last_id:
            pass
        assert "error" not in reply, reply
        return reply["result"]

    def next_message(self):
        message = bytearray()
        while (byte := self.process.stdout.read(1)) != b"\0":
            assert byte, "Chromium has gone"
            message += byte
        return json.loads(message)

    def evaluate(self, script):
        reply = self.call(
            "Runtime.evaluate", expression=script, returnByValue=True, awaitPromise=True
        )
        assert "exceptionDetails" not in reply, reply
        return reply["result"].get("value")

    def wait_for(self, script):
        while not (value := self.evaluate(script)):
            time.sleep(0.05)
        return value

    def settle(self):
        """Waits until the page has been drawn, and no transition is under way."""
        self.evaluate("""(async () => {
          do await new Promise(done => requestAnimationFrame(() => requestAnimationFrame(done)))
          while (document.getAnimations().some(animation => animation.playState == 'running'))
        })()""")

    def open(self, address="/", size=(1280, 800), touch=False, saved=None):
        """Opens the page in a fresh tab, with nothing in its storage but the study `saved`."""
        self.session = {}
        if self.context:
            self.call("Target.disposeBrowserContext", **self.context)
        self.context = self.call("Target.createBrowserContext")
        tab = self.call("Target.createTarget", url="about:blank", **self.context)
        self.session = self.call("Target.attachToTarget", flatten=True, **tab)
        self.touch = touch
        self.resize(*size)
        self.call("Emulation.setTouchEmulationEnabled", enabled=touch)
        if saved is not None:
            text = saved if isinstance(saved, str) else json.dumps(saved)
            self.call("Page.enable")
            store = f"localStorage['{KEY}'] ??= {json.dumps(text)}"
            self.call("Page.addScriptToEvaluateOnNewDocument", source=store)
        self.call("Page.navigate", url=self.site + address)
        self.wait_for(f"{labeled('AA')} != null")
        self.settle()

    def resize(self, width, height):
        self.width, self.height = width, height
        screen = {"width": width, "height": height, "deviceScaleFactor": 1, "mobile": self.touch}
        self.call("Emulation.setDeviceMetricsOverride", **screen)

    def box(self, element):
        return self.evaluate(f"{element}.getBoundingClientRect().toJSON()")

    def middle(self, element):
        box = self.box(element)
        return box["x"] + box["width"] / 2, box["y"] + box["height"] / 2

    def mouse(self, event, point, count=1, **params):
        x, y = point
        self.call(
            "Input.dispatchMouseEvent", type=event, button="left", clickCount=count, x=x, y=y, **params
        )

    def finger(self, event, point=None, **params):
        # A fingertip has a size, and the browser gives its touch to a button that it only grazes.
        tips = [{"x": point[0], "y": point[1], "radiusX": 12, "radiusY": 12}] if point else []
        self.call("Input.dispatchTouchEvent", type=event, touchPoints=tips, **params)

    def press(self, *points, gap=0.1):
        """Clicks each point, or taps it on a touch screen, `gap` seconds after the last."""
        start = time.time()
        for number, point in enumerate(points):
            # The page goes by these times, so a slow machine doesn't change what it sees.
            at = start + number * gap
            time.sleep(max(at - time.time(), 0))
            if self.touch:
                self.finger("touchStart", point, timestamp=at)
                self.finger("touchEnd", timestamp=at + 0.01)
            else:
                count = sum(math.dist(point, other) < 5 for other in points[: number + 1])
                self.mouse("mousePressed", point, count, timestamp=at)
                self.mouse("mouseReleased", point, count, timestamp=at + 0.01)
        self.settle()

    def activate(self, element):
        """Presses a button wherever it is, with no pointer."""
        self.evaluate(f"{element}.click()")
        self.settle()

    def counts(self):
        """What the tools read, as in "27 7 6"."""
        tools = "[...document.querySelectorAll('.tools small')]"
        return self.evaluate(f"{tools}.map(count => count.textContent).join(' ')")

    def expect_counts(self, expected, after):
        assert self.counts() == expected, f"after {after}, the tools read {self.counts()}"

    def saved(self):
        return self.evaluate(f"localStorage['{KEY}']")


def css(selector):
    return f"document.querySelector({json.dumps(selector)})"


def labeled(label):
    return css(f'[aria-label="{label}"]')


def button(text):
    """The button or menu item whose text starts with this."""
    buttons = "[...document.querySelectorAll('button, [role=menuitem]')]"
    return f"{buttons}.find(it => it.textContent.trim().startsWith({json.dumps(text)}))"


class QuietFiles(http.server.SimpleHTTPRequestHandler):
    def log_message(self, *_):
        pass


def serve_site():
    files = functools.partial(QuietFiles, directory=os.environ["SITE"])
    server = http.server.ThreadingHTTPServer(("127.0.0.1", 0), files)
    threading.Thread(target=server.serve_forever, daemon=True).start()
    return f"http://127.0.0.1:{server.server_port}"


@contextlib.contextmanager
def start_browser():
    names = [os.environ.get("CHROME"), os.environ.get("CHROME_PATH"), "chromium", "google-chrome"]
    chromium = next((name for name in names if name and shutil.which(name)), None)
    assert chromium, "this test needs Chromium, on PATH or in CHROME_PATH"
    with tempfile.TemporaryDirectory(ignore_cleanup_errors=True) as profile:
        # It only loads this site, and its sandbox won't start in a container.
        flags = ["--headless", "--no-sandbox", "--window-size=1280,800", "--remote-debugging-pipe"]
        # The pipe is files 3 and 4.
        command = ["sh", "-c", 'exec "$@" 3<&0 4>&1 </dev/null >/dev/null 2>&1', "sh", chromium]
        with subprocess.Popen(
            [*command, *flags, f"--user-data-dir={profile}"],
            stdin=subprocess.PIPE,
            stdout=subprocess.PIPE,
        ) as process:
            try:
                yield Browser(process, serve_site())
            finally:
                process.terminate()


def run(*tests):
    """Runs every test, and then reports those that failed."""
    signal.signal(signal.SIGALRM, lambda *_: sys.exit("the test ran out of time"))
    signal.alarm(TIME_LIMIT_SECONDS)
    failures = []
    with start_browser() as browser:
        for test in tests:
            try:
                test(browser)
            except AssertionError as failure:
                failures.append(f"{test.__name__}: {failure}")
    sys.exit("\n".join(failures) or None)
