import json
import test_tabs { css, open_blank_tab, open_tab }
import ./combos { all_combos }
import ./page_helpers {
  open_blank_study, open_own_study, open_street, paint_by_text, paint_cells, painted_cells,
  painted_counts, set_up_small_study, three_streets,
}

import ./study { Study }

with test_tabs

test "the chart is shown as text, and text replaces it in one step" {
  tab = open_blank_study()
  set_up_small_study(tab)
  tab.click("Text")
  expect tab.value("Raise range") == "KK+, AKs" and tab.value("Fold range") == "T9s, 72o"
  tab.type("Call range", "qq+")
  tab.type("Fold range", "")
  tab.click("Paint the chart")
  expect painted_cells(tab) == "AA AKs KK QQ" and painted_counts(tab) == ["12", "6", "0"]
  tab.click("Undo")
  expect painted_counts(tab) == ["12", "10", "15"]
}

test "connectors that were typed with a plus are painted, and then written one by one" {
  tab = open_blank_study()
  tab.click("Text")
  expect tab.has_text(css("dialog"), "76s+ is 76s, 87s and so on up to AKs")
  tab.type("Raise range", "76s+")
  tab.click("Paint the chart")
  expect painted_counts(tab) == ["32", "0", "0"]
  tab.click("Text")
  expect tab.value("Raise range") == "AKs, KQs, QJs, JTs, T9s, 98s, 87s, 76s"
}

test "a mistake is named, and a draft that's canceled is forgotten" {
  tab = open_blank_study()
  tab.click("Text")
  tab.type("Raise range", "AA")
  tab.type("Call range", "KK, A10s")
  expect tab.is_visible("“A10s” isn't a hand or a run of hands.")
  expect tab.is_disabled("Paint the chart")
  tab.click("Cancel")
  expect painted_cells(tab) == ""
  tab.click("Text")
  expect tab.value("Raise range") == ""
}

test "text doesn't erase what another tab painted while it was being typed" {
  tab = open_blank_study()
  tab.click("Text")
  paint_cells(open_tab("/"), "Call", "33")
  tab.type("Raise range", "AA")
  tab.click("Paint the chart")
  expect painted_cells(tab) == "AA 33"
}

test "after Back from a link, its text doesn't replace one's own chart" {
  tab = open_blank_study()
  paint_cells(tab, "Call", "22")
  tab.visit("/#study=KK+////")
  tab.click("Text")
  tab.back()
  tab.click("Paint the chart")
  expect painted_cells(tab) == "22"
}

test "a hand takes its paint from the text if that was changed, and otherwise keeps the newest" {
  set_time_limit(120s)

  // Each way to paint a hand at first, in the text and in another tab gets a combination of its
  // own.
  var at_first = Study {}, typed = Study {}, newest = Study {}, expected = Study {}
  for i, combo in all_combos()[..64] {
    (was, ours, theirs) = (Paint.all[i / 16], Paint.all[i / 4 % 4], Paint.all[i % 4])
    at_first.chart.paint([combo], was)
    typed.chart.paint([combo], ours)
    newest.chart.paint([combo], theirs)
    expected.chart.paint([combo], if ours == was { theirs } else { ours })
  }

  tab = open_blank_tab()
  tab.store(:local, "poker-range-study", json.encode(at_first))
  tab.visit("/")
  tab.click("Text")
  tab.store(:local, "poker-range-study", json.encode(newest))
  text = typed.written()
  tab.type("Raise range", text.raise)
  tab.type("Call range", text.call)
  tab.type("Fold range", text.fold)
  tab.click("Paint the chart")
  expect tab.stored(:local, "poker-range-study") == json.encode(expected)
}

test "on a later street, text warns of what doesn't arrive, and leaves it out" {
  set_time_limit(120s)
  tab = open_own_study(three_streets.replace("/AA////", "/////"))
  tab.click("Text")
  expect tab.is_visible("Ranges as text: turn") and tab.count(css("dialog .warning")) == 0
  tab.type("Raise range", "AA, QQ")
  expect tab.has_text(css("dialog .warning"), "6 combinations will be left out.")

  // One that's typed twice counts once.
  tab.type("Fold range", "QQ, QsQh, 8s7s")
  expect tab.has_text(css("dialog .warning"), "7 combinations will be left out.")
  tab.click("Paint the chart")
  expect painted_counts(tab) == ["3", "0", "0"] and tab.is_visible("10 unpainted.")
  tab.click("Text")
  expect tab.value("Raise range") == "AA" and tab.value("Fold range") == ""
  tab.click("Cancel")
  open_street(tab, "Flop")
  tab.click("Text")
  expect tab.value("Call range") == "AA, AKs, AKo, 8h7h"
}

test "text neither shows nor changes the paint that's remembered for a hand that's out" {
  set_time_limit(120s)
  tab = open_own_study("preflop/raises/AA/KK,QQ//QQ+////")
  tab.click("Text")
  expect tab.value("Raise range") == "AA"
  tab.click("Cancel")
  paint_by_text(tab, "", fold: "AA, KK")
  open_street(tab, "Preflop")
  tab.click("Follow both")
  open_street(tab, "Flop")
  expect painted_counts(tab) == ["12", "0", "6"]
}
