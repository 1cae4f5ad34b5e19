#!/usr/bin/env python3
"""Tests that a high-contrast theme shows what the usual one does, by the pixels on the screen."""
import itertools
import math

from chromium import css, labeled, run

TWO_STREETS = "/#study=preflop/both/QQ+,AK/99,87s/22/KK,AsKs/AA,AdKd/87s//Kh9h4s"
WINDOW = (1360, 1250)
THEMES = ["light", "dark"]


def photograph(browser, theme):
    """Switches to a forced theme, or none, and gives the page `pixel(x, y)` to read its picture."""
    features = {"forced-colors": "active", "prefers-color-scheme": theme} if theme else {}
    media = [{"name": name, "value": value} for name, value in features.items()]
    browser.call("Emulation.setEmulatedMedia", features=media)
    browser.settle()
    picture = browser.call("Page.captureScreenshot")["data"]
    browser.evaluate(f"""(async () => {{
      const bytes = Uint8Array.from(atob('{picture}'), letter => letter.charCodeAt())
      const image = await createImageBitmap(new Blob([bytes]))
      const pen = new OffscreenCanvas(image.width, image.height).getContext('2d')
      pen.drawImage(image, 0, 0)
      const {{ data }} = pen.getImageData(0, 0, image.width, image.height)
      window.pixel = (x, y) => {{
        const at = (Math.floor(y) * image.width + Math.floor(x)) * 4
        return [...data.slice(at, at + 3)]
      }}
    }})()""")


def color(browser, element, across=0.5, down=0.1):
    box = browser.box(element)
    x, y = box["x"] + box["width"] * across, box["y"] + box["height"] * down
    return browser.evaluate(f"pixel({x}, {y})")


def differ(first, second):
    return math.dist(first, second) > 24


def test_paints(browser):
    browser.open(TWO_STREETS, size=WINDOW)
    for theme in THEMES:
        photograph(browser, theme)
        cells = {name: color(browser, labeled(name)) for name in ["KK", "AA", "87s", "QQ", "JJ"]}
        for one, other in itertools.combinations(cells, 2):
            assert differ(cells[one], cells[other]), f"{theme}: {one} looks like {other}"

        tools = [
            color(browser, labeled("Raise tool")),
            color(browser, css(".tools .paint-call .swatch"), down=0.5),
            color(browser, css(".tools .paint-fold .swatch"), down=0.5),
        ]
        assert tools == [cells["KK"], cells["AA"], cells["87s"]], f"{theme}: the tools are {tools}"

        mixed = [cells["KK"], cells["AA"], cells["QQ"]]
        for places in [(0.15, 0.38, 0.72), (0.29, 0.62, 0.85)]:
            thirds = [color(browser, labeled("AKs"), across) for across in places]
            assert thirds == mixed, f"{theme}: AKs is {thirds}"

        # These are AsKs, AhKh, AdKd and AcKc.
        suits = [color(browser, css(f".combo:nth-child({n})"), 0.9) for n in [1, 2, 3, 4]]
        blocked = suits.pop(1)
        assert suits == mixed and all(differ(blocked, it) for it in mixed), f"{theme}: {suits}"


run(test_paints)
