import test_tabs { open_tab }
import ./page_helpers {
  open_blank_study, paint_cells, painted_cells, painted_counts, set_up_small_study,
}

with test_tabs

test "the chart is shown as text, and text replaces it in one step" {
  tab = open_blank_study()
  set_up_small_study(tab)
  tab.click("Text")
  expect tab.value("Raise range") == "KK+, AKs" and tab.value("Fold range") == "T9s, 72o"
  tab.type("Call range", "qq+")
  tab.type("Fold range", "")
  tab.click("Paint the chart")
  expect painted_cells(tab) == "AA AKs KK QQ" and painted_counts(tab) == ["12", "6", "0"]
  tab.click("Undo")
  expect painted_counts(tab) == ["12", "10", "15"]
}

test "a mistake is named, and a draft that's canceled is forgotten" {
  tab = open_blank_study()
  tab.click("Text")
  tab.type("Raise range", "AA")
  tab.type("Call range", "KK, A10s")
  expect tab.is_visible("“A10s” isn't a hand or a run of hands.")
  expect tab.is_disabled("Paint the chart")
  tab.click("Cancel")
  expect painted_cells(tab) == ""
  tab.click("Text")
  expect tab.value("Raise range") == ""
}

test "text doesn't erase what another tab painted while it was being typed" {
  tab = open_blank_study()
  tab.click("Text")
  paint_cells(open_tab("/"), "Call", "33")
  tab.type("Raise range", "AA")
  tab.click("Paint the chart")
  expect painted_cells(tab) == "AA 33"
}

test "after Back from a link, its text doesn't replace one's own chart" {
  tab = open_blank_study()
  paint_cells(tab, "Call", "22")
  tab.visit("/#study=KK+////")
  tab.click("Text")
  tab.back()
  tab.click("Paint the chart")
  expect painted_cells(tab) == "22"
}
