import test_tabs { css }
import ./page_helpers { open_blank_study, paint_cells, pick_cards, set_up_small_study }

with test_tabs

test "each action gets a verdict, and a weak call is flagged until it's given a strong hand" {
  tab = open_blank_study()
  expect tab.count(css(".verdict")) == 0
  set_up_small_study(tab)
  expect tab.texts(css(".verdicts article")) == [
    "Raise 12 Only strong hands Strong 12 Medium 0 Weak, drawing 0 Weak, no draw 0",
    "Call 10 Only weak hands Strong 0 Medium 0 Weak, drawing 4 Weak, no draw 6",
    "Fold 15 Nothing strong Strong 0 Medium 3 Weak, drawing 0 Weak, no draw 12",
  ]
  expect tab.texts(css(".exposed h2")) == ["Call 10"]
  paint_cells(tab, "Call", "44")
  expect tab.texts(css(".verdict"))[1] == "Mixed" and tab.count(css(".exposed")) == 0
}

test "a fourth heart weakens every hand without one, and the page says so" {
  tab = open_blank_study()
  set_up_small_study(tab)
  expect tab.texts(css(".hands .name:has(.band-strong)"))
    == ["Set", "Two pair", "Overpair", "Top pair"]
  pick_cards(tab, "2hAh")
  expect tab.texts(css(".verdict"))[0] == "Nothing strong"
  expect tab.texts(css(".hands .name:has(.band-strong)")) == ["Flush"]
  expect tab.has_text(css(".verdicts"), "One card makes a flush here")
}
