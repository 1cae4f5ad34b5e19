import test_tabs { BrowserTab, css, open_blank_tab, open_tab }
import ./examples { Example }
import ./page_helpers {
  open_blank_study, open_example, open_street, paint_cells, painted_cells, painted_counts,
  shown_street, streets, three_streets,
}

with test_tabs

test "the first visit shows an example, which can be cleared and brought back" {
  tab = open_tab("/")
  expect tab.texts(css(".verdict")) == ["Only strong hands", "Nothing strong", "Only weak hands"]
  before = painted_counts(tab)
  tab.click("New")
  expect painted_cells(tab) == "" and tab.count(css(".zone .face")) == 0
  tab.click("Undo")
  expect painted_counts(tab) == before
}

test "each example shows what it says it does" {
  set_time_limit(120s)
  tab = open_tab("/")
  open_example(tab, Example.bluffs)
  expect tab.texts(css(".verdict"))[0] == "Only weak hands"
  expect tab.is_visible("Raise: Weak, no draw, 0") and tab.is_visible("Call: Set, 9")
  open_example(tab, Example.low_flop)
  expect tab.is_visible("Call: Straight, 8") and tab.is_visible("Range: Straight, 8")
  expect tab.is_visible("Call: Set, 9")
  open_example(tab, Example.river)

  // Eight flushes, one set each of aces and jacks, and three each of nines, sixes and threes.
  expect tab.is_visible("Range: Ahead, 19")
  open_example(tab, Example.button)
  expect tab.is_visible("Chart: All hands, 1326")
}

test "the example of a whole hand is painted on every street, and ends with nothing medium" {
  set_time_limit(120s)
  tab = open_tab("/")
  open_example(tab, Example.whole_hand)

  // Of 158 raises the flop blocks 19, and 39 more fold there.
  expect streets(tab) == "Preflop 254, Flop 139, Turn 100, River 40"
  expect shown_street(tab) == "River"
    and tab.count(css(".figure:has(.band-medium):not(.zero)")) == 0
  for street in ["Flop", "Turn", "River"] {
    open_street(tab, street)
    expect tab.is_visible("0 unpainted.")
  }
}

test "a link carries the whole study to another browser" {
  set_time_limit(120s)
  tab = open_tab("/")
  open_example(tab, each(Example.river, Example.whole_hand))
  tab.click("Share")
  (_, some(fragment)) = (tab.copied() else "").cut('#') else panic("no link was copied")
  friend = open_tab("/#{fragment}", browser: "friend")
  expect friend.texts(css("main")) == tab.texts(css("main"))
}

test "looking at a link doesn't replace one's own study" {
  tab = open_blank_study()
  paint_cells(tab, "Call", "22")
  guest = open_tab("/#study=KK+////")
  expect painted_cells(guest) == "AA KK" and painted_cells(tab) == "22"
  paint_cells(tab, "Call", "33")
  expect painted_cells(guest) == "AA KK"
  guest.click("Back to mine")
  expect painted_cells(guest) == "33 22"
}

test "after a second link, Back shows one's own study, and doesn't save the first link's" {
  tab = open_blank_study()
  paint_cells(tab, "Call", "22")
  tab.visit("/#study=KK+////")
  tab.visit("/#study=AKs////")
  expect painted_cells(tab) == "AKs" and tab.is_disabled("Undo")
  tab.back()
  expect painted_cells(tab) == "22"
  tab.reload()
  expect painted_cells(tab) == "22"

  // The first link is still there, one step further back.
  tab.back()
  expect painted_cells(tab) == "AA KK"
  tab.back()
  expect painted_cells(tab) == "22"
}

test "one's own study is still the saved one when Undo or Redo comes back to a link's" {
  tab = open_blank_study()
  paint_cells(tab, "Call", "22")
  tab.visit("/#study=KK+////")
  for button in each(["New", "Undo", "Redo", "Undo"], ["Deal flop", "Undo"]) { tab.click(button) }
  expect painted_cells(tab) == "AA KK" and tab.count(css(".zone .face")) == 0
  tab.close()
  expect painted_cells(open_tab("/")) == "22"
}

test "the address follows Undo and Redo, and Forward returns to a visit as it stood" {
  tab = open_blank_study()
  paint_cells(tab, "Call", "22")
  tab.visit("/#study=KK+,AKs////")
  paint_cells(tab, "Call", "33")
  tab.click("Undo")
  expect painted_cells(open_tab(tab.address(), browser: "friend")) == "AA AKs KK"
  tab.click("Redo")
  tab.back()
  expect painted_cells(tab) == "22"
  tab.forward()
  expect painted_cells(tab) == "AA AKs KK 33"
}

test "a change to a shared study outlasts a reload" {
  tab = open_tab("/#study=KK+////")
  paint_cells(tab, "Call", "22")
  expect tab.address() == "/#study=KK+/22///" and tab.is_enabled("Undo")
  tab.reload()
  expect painted_cells(tab) == "AA KK 22"
}

test "Back leaves a shared study for one's own" {
  tab = open_blank_study()
  paint_cells(tab, "Call", "22")
  tab.visit("/#study=KK+////")
  expect painted_cells(tab) == "AA KK"
  tab.back()
  expect painted_cells(tab) == "22"
}

test "a study that a link replaced can still be brought back after a look at another link" {
  tab = open_blank_study()
  paint_cells(tab, "Call", "22")
  tab.visit("/#study=KK+////")
  paint_cells(tab, "Call", "33")
  tab.click("Keep as mine")
  tab.visit("/#study=AKs////")
  tab.back()
  expect painted_cells(tab) == "AA KK 33" and tab.is_disabled("Redo")
  tab.click("Undo")
  expect painted_cells(tab) == "22"
}

test "after Back from a link, Undo can't erase what another tab did meanwhile" {
  tab = open_blank_study()
  paint_cells(tab, "Call", "22")
  tab.visit("/#study=KK+////")
  paint_cells(open_tab("/"), "Call", "33")
  tab.back()
  expect painted_cells(tab) == "33 22" and tab.is_disabled("Undo")
}

test "a damaged link is refused" {
  paint_cells(open_blank_study(), "Call", "22")
  tab = open_tab(each("/#study=KK+/QQ", "/#study=KK+///As/AsKd2c", "/#study=K////"))
  expect painted_cells(tab) == "22" and tab.has_text(css(".toast"), "damaged")
}

test "the chart and the deck leave the browser's own chords alone" {
  tab = open_blank_study()
  start = each("QQ", "9 of hearts")
  for modifier in ["alt", "ctrl", "meta"] {
    for key in ["left", "right", "up", "down", "home", "end"] {
      tab.press_in(start, "{modifier}+{key}")
      expect tab.is_focused(start)
    }
  }
}

test "the guide opens and closes" {
  tab = open_tab("/")
  tab.click("Guide")
  expect tab.has_text(css("dialog"), "Paint raises") and tab.is_visible("arrives")
  tab.click("Close")
  expect tab.count(css("dialog")) == 0
}

// Each part's width, in whole percents of the box that it's drawn in.
fn widths(tab: BrowserTab, box: Str) -> List<Int> {
  whole = tab.bounding_box(css(box)).width
  parts = tab.bounding_boxes(css("{box} i")).filter(part => part.width > 0.0)
  parts.map(part => (part.width / whole * 100.0).round().to_int_clamped(0, 100))
}

test "cells and bars are drawn in proportion, and in their actions' colors" {
  set_time_limit(120s)
  tab = open_tab("/#study=KK,QhJh/QsJs,QdJd,AA/72o//Kh9h4s")
  tab.resize(1360, 860)
  expect widths(tab, "[aria-label=QJs]") == [25, 50] and widths(tab, "[aria-label=KK]") == [100]
  expect widths(tab, ".hands tr:last-child .track") == [17, 33, 50]
  expect widths(tab, ".hands tr:nth-last-child(2) .track") == [4, 8, 50]
  expect widths(tab, ".verdicts .paint-call .bands") == [75, 25]
  expect tab.texts(css(".cell:has(.paint-raise) b")) == ["KK", "QJs"]
  expect tab.texts(css(".cell:has(.paint-call) b")) == ["AA", "QJs"]
  expect tab.texts(css(".cell:has(.paint-fold) b")) == ["72o"]
}

test "a later street's bars take in what's unpainted, and leave room in a cell for what's out" {
  set_time_limit(120s)
  tab = open_tab("/#study=preflop/raises/KK,QhJh,QsJs,QdJd///KK,QhJh////Kh9h4s")
  tab.resize(1360, 860)
  expect widths(tab, "[aria-label=QJs]") == [25, 50]
  expect widths(tab, ".hands tr:last-child .track") == [67, 33]
}

test "random clicks and typing never break the page" {
  set_time_limit(120s)
  open_tab(each("/", "/#study={three_streets}")).run_random_steps(60)
}
