import test_tabs { css, open_tab }
import ./examples { Example }
import ./page_helpers {
  open_example, open_street, painted_cells, painted_counts, shown_street, streets,
}

with test_tabs

test "the first visit shows an example, which can be cleared and brought back" {
  tab = open_tab("/")
  expect tab.texts(css(".verdict")) == ["Only strong hands", "Nothing strong", "Only weak hands"]
  before = painted_counts(tab)
  tab.click("New")
  expect painted_cells(tab) == "" and tab.count(css(".zone .face")) == 0
  tab.click("Undo")
  expect painted_counts(tab) == before
}

test "each example shows what it says it does" {
  set_time_limit(120s)
  tab = open_tab("/")
  open_example(tab, Example.bluffs)
  expect tab.texts(css(".verdict"))[0] == "Only weak hands"
  expect tab.is_visible("Raise: Weak, no draw, 0") and tab.is_visible("Call: Set, 9")
  open_example(tab, Example.low_flop)
  expect tab.is_visible("Call: Straight, 8") and tab.is_visible("Range: Straight, 8")
  expect tab.is_visible("Call: Set, 9")
  open_example(tab, Example.river)

  // Eight flushes, one set each of aces and jacks, and three each of nines, sixes and threes.
  expect tab.is_visible("Range: Ahead, 19")
  open_example(tab, Example.button)
  expect tab.is_visible("Chart: All hands, 1326")
}

test "the example of a whole hand is painted on every street, and ends with nothing medium" {
  set_time_limit(120s)
  tab = open_tab("/")
  open_example(tab, Example.whole_hand)

  // Of 158 raises the flop blocks 19, and 39 more fold there.
  expect streets(tab) == "Preflop 254, Flop 139, Turn 100, River 40"
  expect shown_street(tab) == "River"
    and tab.count(css(".figure:has(.band-medium):not(.zero)")) == 0
  for street in ["Flop", "Turn", "River"] {
    open_street(tab, street)
    expect tab.is_visible("0 unpainted.")
  }
}
