#!/usr/bin/env python3
"""Tests that a high-contrast theme shows what the usual one does, by the pixels on the screen."""
import itertools
import math

from chromium import css, labeled, run

TWO_STREETS = "/#study=preflop/both/QQ+,AK/99,87s/22/KK,AsKs/AA,AdKd/87s//Kh9h4s"
WINDOW = (1360, 1250)
THEMES = ["light", "dark"]


def photograph(browser, theme):
    """Switches to a forced theme, or none, and gives the page `pixel(x, y)` to read its picture."""
    features = {"forced-colors": "active", "prefers-color-scheme": theme} if theme else {}
    media = [{"name": name, "value": value} for name, value in features.items()]
    browser.call("Emulation.setEmulatedMedia", features=media)
    browser.settle()
    picture = browser.call("Page.captureScreenshot")["data"]
    browser.evaluate(f"""(async () => {{
      const bytes = Uint8Array.from(atob('{picture}'), letter => letter.charCodeAt())
      const image = await createImageBitmap(new Blob([bytes]))
      const pen = new OffscreenCanvas(image.width, image.height).getContext('2d')
      pen.drawImage(image, 0, 0)
      const {{ data }} = pen.getImageData(0, 0, image.width, image.height)
      window.pixel = (x, y) => {{
        const at = (Math.floor(y) * image.width + Math.floor(x)) * 4
        return [...data.slice(at, at + 3)]
      }}
    }})()""")


def color(browser, element, across=0.5, down=0.1):
    box = browser.box(element)
    x, y = box["x"] + box["width"] * across, box["y"] + box["height"] * down
    return browser.evaluate(f"pixel({x}, {y})")


def differ(first, second):
    return math.dist(first, second) > 24


def test_paints(browser):
    browser.open(TWO_STREETS, size=WINDOW)
    for theme in THEMES:
        photograph(browser, theme)
        cells = {name: color(browser, labeled(name)) for name in ["KK", "AA", "87s", "QQ", "JJ"]}
        for one, other in itertools.combinations(cells, 2):
            assert differ(cells[one], cells[other]), f"{theme}: {one} looks like {other}"

        tools = [
            color(browser, labeled("Raise tool")),
            color(browser, css(".tools .paint-call .swatch"), down=0.5),
            color(browser, css(".tools .paint-fold .swatch"), down=0.5),
        ]
        assert tools == [cells["KK"], cells["AA"], cells["87s"]], f"{theme}: the tools are {tools}"

        mixed = [cells["KK"], cells["AA"], cells["QQ"]]
        for places in [(0.15, 0.38, 0.72), (0.29, 0.62, 0.85)]:
            thirds = [color(browser, labeled("AKs"), across) for across in places]
            assert thirds == mixed, f"{theme}: AKs is {thirds}"

        # These are AsKs, AhKh, AdKd and AcKc.
        suits = [color(browser, css(f".combo:nth-child({n})"), 0.9) for n in [1, 2, 3, 4]]
        blocked = suits.pop(1)
        assert suits == mixed and all(differ(blocked, it) for it in mixed), f"{theme}: {suits}"


# Within each of these, the usual theme tells some from others by their colors.
FAMILIES = [
    ".cell", ".combo", ".tools button", ".swatch", ".dot", ".bands i", ".thumbnail i",
    ".track i, .track:not(:has(i))", ".totals .figure", ".deck .face", ".verdicts article",
    "[role=tab]", ".segmented button", ".repaint button:not(.ghost)",
]

# Gives each one's name, and its colors along its edge and just inside it, clear of any text.
LOOKS = """family => [...document.querySelectorAll(family)].flatMap(mark => {
  const box = mark.getBoundingClientRect()
  if (box.width < 3 || box.bottom > innerHeight) return []
  const [x, y] = [box.x + box.width / 2, box.y + box.height / 2]
  const points = box.height <= 10 ? [[x, y]] : [[x, Math.round(box.y)], [box.right - 2.5, y]]
  return [[mark.ariaLabel ?? mark.className, points.flatMap(point => pixel(...point))]]
})"""

# Gives each text whose strongest pixel has too little contrast with its commonest. It leaves out
# what's faded because it can't be used: disabled buttons, and cards that are taken or still to come.
FAINT_TEXTS = """(() => {
  const linear = part => (part /= 255) <= 0.04045 ? part / 12.92 : ((part + 0.055) / 1.055) ** 2.4
  const light = ([r, g, b]) => 0.2126 * linear(r) + 0.7152 * linear(g) + 0.0722 * linear(b) + 0.05
  const texts = document.createTreeWalker(document.querySelector('.page'), NodeFilter.SHOW_TEXT)
  const faint = []
  for (let text; (text = texts.nextNode()); ) {
    const range = new Range()
    range.selectNode(text)
    const box = range.getBoundingClientRect(), holder = text.parentNode
    const top = document.elementFromPoint(box.x + box.width / 2, box.y + box.height / 2)
    if (box.width < 5 || box.bottom > innerHeight || !holder.contains(top)) continue
    if (holder.closest(':disabled:not(.combo), .deck [aria-pressed=true], .later')) continue
    const seen = new Map()
    for (let x = box.left; x < box.right; x++)
      for (let y = box.top; y < box.bottom; y++) {
        const here = light(pixel(x, y))
        seen.set(here, (seen.get(here) ?? 0) + 1)
      }
    const [ground] = [...seen].sort((a, b) => b[1] - a[1])[0]
    const contrast = Math.max(...[...seen.keys()].map(it => Math.max(it / ground, ground / it)))
    if (contrast < 3) faint.push(text.data)
  }
  return faint
})()"""


def expect_nothing_lost(browser):
    def looks():
        return {family: browser.evaluate(f"({LOOKS})('{family}')") for family in FAMILIES}

    photograph(browser, None)
    usual = looks()
    for theme in THEMES:
        photograph(browser, theme)
        alike = {}
        for family, forced in looks().items():
            pairs = itertools.combinations(zip(usual[family], forced, strict=True), 2)
            for ((name, was), (_, now)), ((other, other_was), (_, other_now)) in pairs:
                if differ(was, other_was) and math.dist(now, other_now) < 12:
                    alike[family] = f"{name} and {other}"
        assert not alike, f"{theme}: these look alike: {alike}"
        faint = browser.evaluate(FAINT_TEXTS)
        assert not faint, f"{theme}: these are hard to read: {faint}"


def test_nothing_is_lost(browser):
    browser.open(TWO_STREETS, size=WINDOW)
    expect_nothing_lost(browser)
    browser.activate(css("[role=tab]"))
    expect_nothing_lost(browser)
    for size in [WINDOW, (600, 2200)]:
        browser.open(size=size)
        browser.activate(css(".draws [aria-label^='Chart: Flush draw']"))
        expect_nothing_lost(browser)


run(test_paints, test_nothing_is_lost)
