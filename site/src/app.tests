import test_tabs { BrowserTab, css, open_tab }
import ./page_helpers { open_blank_study, three_streets }

with test_tabs

test "the chart and the deck leave the browser's own chords alone" {
  tab = open_blank_study()
  start = each("QQ", "9 of hearts")
  for modifier in ["alt", "ctrl", "meta"] {
    for key in ["left", "right", "up", "down", "home", "end"] {
      tab.press_in(start, "{modifier}+{key}")
      expect tab.is_focused(start)
    }
  }
}

test "the guide opens and closes" {
  tab = open_tab("/")
  tab.click("Guide")
  expect tab.has_text(css("dialog"), "Paint raises") and tab.is_visible("arrives")
  tab.click("Close")
  expect tab.count(css("dialog")) == 0
}

// Each part's width, in whole percents of the box that it's drawn in.
fn widths(tab: BrowserTab, box: Str) -> List<Int> {
  whole = tab.bounding_box(css(box)).width
  parts = tab.bounding_boxes(css("{box} i")).filter(part => part.width > 0.0)
  parts.map(part => (part.width / whole * 100.0).round().to_int_clamped(0, 100))
}

test "cells and bars are drawn in proportion, and in their actions' colors" {
  set_time_limit(120s)
  tab = open_tab("/#study=KK,QhJh/QsJs,QdJd,AA/72o//Kh9h4s")
  tab.resize(1360, 860)
  expect widths(tab, "[aria-label=QJs]") == [25, 50] and widths(tab, "[aria-label=KK]") == [100]
  expect widths(tab, ".hands tr:last-child .track") == [17, 33, 50]
  expect widths(tab, ".hands tr:nth-last-child(2) .track") == [4, 8, 50]
  expect widths(tab, ".verdicts .paint-call .bands") == [75, 25]
  expect tab.texts(css(".cell:has(.paint-raise) b")) == ["KK", "QJs"]
  expect tab.texts(css(".cell:has(.paint-call) b")) == ["AA", "QJs"]
  expect tab.texts(css(".cell:has(.paint-fold) b")) == ["72o"]
}

test "a later street's bars take in what's unpainted, and leave room in a cell for what's out" {
  set_time_limit(120s)
  tab = open_tab("/#study=preflop/raises/KK,QhJh,QsJs,QdJd///KK,QhJh////Kh9h4s")
  tab.resize(1360, 860)
  expect widths(tab, "[aria-label=QJs]") == [25, 50]
  expect widths(tab, ".hands tr:last-child .track") == [67, 33]
}

test "random clicks and typing never break the page" {
  set_time_limit(120s)
  open_tab(each("/", "/#study={three_streets}")).run_random_steps(60)
}
