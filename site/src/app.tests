import test_tabs { BrowserTab, css, open_tab }
import ./page_helpers { open_blank_study, painted_counts, three_streets }

with test_tabs

test "the example in README.md runs as it's shown" {
  set_time_limit(120s)
  tab = open_tab("/")
  tab.click("New")
  tab.click("Text")
  tab.type("Raise range", "KK+, AK, 99")
  tab.type("Call range", "QQ-TT, QJs")
  tab.type("Fold range", "22")
  tab.type("Board", "Kh 9h 4s")
  tab.click("Paint the chart")
  expect tab.texts(css(".verdicts article")) == [
    "Raise 24 Only strong hands Strong 24 Medium 0 Weak, drawing 0 Weak, no draw 0",
    "Call 22 Nothing strong Strong 0 Medium 18 Weak, drawing 4 Weak, no draw 0",
    "Fold 6 Only weak hands Strong 0 Medium 0 Weak, drawing 0 Weak, no draw 6",
  ]
  expect tab.texts(css(".exposed h2")) == ["Call 22"]

  tab.click("Call tool")
  tab.click("99")
  expect painted_counts(tab) == ["21", "25", "6"] and tab.count(css(".exposed")) == 0
  expect tab.texts(css(".verdict"))[1] == "Mixed"
}

test "the chart and the deck leave the browser's own chords alone" {
  tab = open_blank_study()
  start = each("QQ", "9 of hearts")
  for modifier in ["alt", "ctrl", "meta"] {
    for key in ["left", "right", "up", "down", "home", "end"] {
      tab.press_in(start, "{modifier}+{key}")
      expect tab.is_focused(start)
    }
  }
}

test "the guide opens and closes" {
  tab = open_tab("/")
  tab.click("Guide")
  expect tab.has_text(css("dialog"), "Paint raises") and tab.is_visible("arrives")
  tab.click("Close")
  expect tab.count(css("dialog")) == 0
}

// Each part's width, in whole percents of the box that it's drawn in.
fn widths(tab: BrowserTab, box: Str) -> List<Int> {
  whole = tab.bounding_box(css(box)).width
  parts = tab.bounding_boxes(css("{box} i")).filter(part => part.width > 0.0)
  parts.map(part => (part.width / whole * 100.0).round().to_int_clamped(0, 100))
}

test "cells and bars are drawn in proportion, and in their actions' colors" {
  set_time_limit(120s)
  tab = open_tab("/#study=KK,QhJh/QsJs,QdJd,AA/72o//Kh9h4s")
  tab.resize(1360, 860)
  expect widths(tab, "[aria-label=QJs]") == [25, 50] and widths(tab, "[aria-label=KK]") == [100]
  expect widths(tab, ".hands tr:last-child .track") == [17, 33, 50]
  expect widths(tab, ".hands tr:nth-last-child(2) .track") == [4, 8, 50]
  expect widths(tab, ".verdicts .paint-call .bands") == [75, 25]
  expect tab.texts(css(".cell:has(.paint-raise) b")) == ["KK", "QJs"]
  expect tab.texts(css(".cell:has(.paint-call) b")) == ["AA", "QJs"]
  expect tab.texts(css(".cell:has(.paint-fold) b")) == ["72o"]
}

test "a later street's bars take in what's unpainted, and leave room in a cell for what's out" {
  set_time_limit(120s)
  tab = open_tab("/#study=preflop/raises/KK,QhJh,QsJs,QdJd///KK,QhJh////Kh9h4s")
  tab.resize(1360, 860)
  expect widths(tab, "[aria-label=QJs]") == [25, 50]
  expect widths(tab, ".hands tr:last-child .track") == [67, 33]
}

test "random clicks and typing never break the page" {
  set_time_limit(120s)
  open_tab(each("/", "/#study={three_streets}")).run_random_steps(60)
}
