import test_tabs { css }
import ./page_helpers { open_blank_study, paint_cells, pick_cards, set_up_small_study }

with test_tabs

test "each action gets a verdict, and a weak call is flagged until it's given a strong hand" {
  tab = open_blank_study()
  expect tab.count(css(".verdict")) == 0
  set_up_small_study(tab)
  expect tab.texts(css(".verdicts article")) == [
    "Raise 12 Only strong hands Strong 12 Medium 0 Weak, drawing 0 Weak, no draw 0",
    "Call 10 Only weak hands Strong 0 Medium 0 Weak, drawing 4 Weak, no draw 6",
    "Fold 15 Nothing strong Strong 0 Medium 3 Weak, drawing 0 Weak, no draw 12",
  ]
  expect tab.texts(css(".exposed h2")) == ["Call 10"]
  paint_cells(tab, "Call", "44")
  expect tab.texts(css(".verdict"))[1] == "Mixed" and tab.count(css(".exposed")) == 0
}

test "a fourth heart weakens every hand without one, and the page says so" {
  tab = open_blank_study()
  set_up_small_study(tab)
  expect tab.texts(css(".hands .name:has(.band-strong)"))
    == ["Set", "Two pair", "Overpair", "Top pair"]
  expect not tab.has_text(css(".verdicts"), "One card makes")
  pick_cards(tab, "2hAh")
  expect tab.texts(css(".verdict"))[0] == "Nothing strong"
  expect tab.texts(css(".hands .name:has(.band-strong)")) == ["Flush"]
  expect tab.has_text(css(".verdicts"), "One card makes a flush here")
}

test "a raise or a call is flagged whenever its hands include none that's strong, and a fold never is" {
  set_time_limit(120s)
  tool = each("Raise", "Call", "Fold")
  card = ".verdicts .paint-{tool.lower_ascii()}"
  tab = open_blank_study()
  pick_cards(tab, "Kh9h4s")
  steps = [
    ("Erase", "72o", "No hands", false),
    (tool, "72o", "Only weak hands", true),
    (tool, "T9s", "Nothing strong", true),
    ("Erase", "72o", "Nothing strong", true),
    (tool, "AA", "Mixed", false),
    ("Erase", "T9s", "Only strong hands", false),
  ]
  for (brush, cell, verdict, lacks_strength) in steps {
    paint_cells(tab, brush, cell)
    flags = Int(lacks_strength and tool != "Fold")
    expect tab.texts(css("{card} .verdict")) == [verdict]
    expect tab.count(css("{card}.exposed")) == flags and tab.count(css(".verdict svg")) == flags
  }
}

test "on a paired board, trips are strong and a small pocket pair is weak" {
  tab = open_blank_study()
  paint_cells(tab, "Raise", "A9s A9o")
  paint_cells(tab, "Call", "55")
  paint_cells(tab, "Fold", "JJ")
  pick_cards(tab, "9s9dKc")
  expect tab.texts(css(".verdicts article")) == [
    "Raise 8 Only strong hands Strong 8 Medium 0 Weak, drawing 0 Weak, no draw 0",
    "Call 6 Only weak hands Strong 0 Medium 0 Weak, drawing 0 Weak, no draw 6",
    "Fold 6 Nothing strong Strong 0 Medium 6 Weak, drawing 0 Weak, no draw 0",
  ]
}

test "verdicts wait for the whole flop, and the page says when one card makes a straight" {
  tab = open_blank_study()
  pick_cards(tab, "As2d")
  expect tab.count(css(".verdict")) == 0
  pick_cards(tab, "3c")
  expect tab.count(css(".verdict")) == 3
  pick_cards(tab, "5h")
  expect tab.has_text(css(".verdicts"), "One card makes a straight here")
}
