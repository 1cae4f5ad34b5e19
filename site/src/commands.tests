import test_tabs { css }
import ./page_helpers { board_size, open_blank_study, painted_counts }

with test_tabs

test "the keys pick tools, undo, redo and deal" {
  tab = open_blank_study()
  tab.focus("AKs")
  for key in ["f", "enter", "down", "c", "enter", "ctrl+z"] { tab.press(key) }
  expect painted_counts(tab) == ["0", "0", "4"]
  tab.press("ctrl+shift+z")
  expect painted_counts(tab) == ["0", "6", "4"]
  tab.press("d")
  expect board_size(tab) == 3
}

test "each tool has its own key" {
  tab = open_blank_study()
  tab.focus("AKs")
  for (key, tool) in [
    ("i", "Inspect"), ("e", "Erase"), ("f", "Fold"), ("c", "Call"), ("r", "Raise"),
  ] {
    tab.press(key)
    expect tab.texts(css(".tools [aria-pressed=true] .label")) == [tool]
  }
}
