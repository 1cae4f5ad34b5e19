import test_tabs { css, open_tab }
import ./page_helpers {
  open_blank_study, open_own_study, paint_cells, painted_counts, set_up_small_study,
}

with test_tabs

test "a cell is expanded into its suits, with what each one holds" {
  tab = open_blank_study()
  set_up_small_study(tab)
  paint_cells(tab, "Inspect", "A4s")
  expect tab.is_visible("3 of 4 combos left")
  expect tab.texts(css(".combo"))
    == ["A ♠ 4 ♠ Blocked", "A ♥ 4 ♥ Low pair flush draw", "A ♦ 4 ♦ Low pair", "A ♣ 4 ♣ Low pair"]
}

test "each combination shows its own paint, and the best of its draws" {
  tab = open_tab("/#study=JhTh/JsTs/JdTd//Qh9h9cJc")
  paint_cells(tab, "Inspect", "JTs")
  expect tab.texts(css(".combo.paint-raise")) == ["J ♥ T ♥ Second pair combo draw"]
  expect tab.texts(css(".combo.paint-call")) == ["J ♠ T ♠ Second pair open-ended"]
  expect tab.texts(css(".combo.paint-fold")) == ["J ♦ T ♦ Second pair open-ended"]
}

test "one combination can be painted, but not a blocked one" {
  tab = open_blank_study()
  set_up_small_study(tab)
  paint_cells(tab, "Inspect", "A4s")
  tab.click("Call tool")
  tab.click(css(".combo:nth-child(2)"))
  expect painted_counts(tab) == ["12", "11", "15"]
  expect tab.is_disabled(css(".combo:nth-child(1)"))
  tab.click("Call: Flush draw, 2")
  expect tab.texts(css(".combo.lit .two-cards")) == ["A ♥ 4 ♥"]
}

test "it follows the pointer, and then goes back to the cell that was last clicked" {
  tab = open_blank_study()
  tab.click("QQ")
  tab.hover("72o")
  expect tab.texts(css(".inspector h2")) == ["72o"]
  tab.hover(css(".inspector h2"))
  expect tab.texts(css(".inspector h2")) == ["QQ"]
}

test "a combination that's out says so, hides its old paint and can't be painted" {
  tab = open_own_study("preflop/raises/AsKs,AhKh,AcKc///AdKd,AcKc////Kh9h4c")
  paint_cells(tab, "Inspect", "AKs")
  expect tab.is_visible("2 of 4 combos left, 1 out")
  expect tab.texts(css(".combo .holds")) == ["Top pair", "Blocked", "Out", "Top pair backdoor"]
  expect tab.texts(css(".combo.paint-raise .two-cards")) == ["A ♣ K ♣"]
  expect tab.count(css(".combo.out")) == 1 and tab.is_disabled(css(".combo.out"))
  tab.click("Call tool")
  tab.click(css(".combo:nth-child(1)"))
  expect painted_counts(tab) == ["1", "1", "0"]
}
