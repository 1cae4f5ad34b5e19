import json
import test_tabs { BrowserTab, css, open_tab }
import ./combos { all_combos }
import ./page_helpers {
  board_box, board_places, no_board, one_flop, open_blank_study, open_own_study, open_street,
  open_with_save, overwrite_save, paint_by_text, paint_cells, painted_cells, painted_counts,
  pick_cards, saved_text, set_up_small_study, shown_street, streets, three_streets, totals,
  type_board,
}

import ./study { Study }

with test_tabs

test "the chart is shown as text, and text replaces it in one step" {
  tab = open_blank_study()
  set_up_small_study(tab)
  tab.click("Text")
  expect tab.value("Raise range") == "KK+, AKs" and tab.value("Fold range") == "T9s, 72o"
  tab.type("Call range", "qq+")
  tab.type("Fold range", "")
  tab.click("Paint the chart")
  expect painted_cells(tab) == "AA AKs KK QQ" and painted_counts(tab) == ["12", "6", "0"]
  tab.click("Undo")
  expect painted_counts(tab) == ["12", "10", "15"]
}

test "connectors that were typed with a plus are painted, and then written one by one" {
  tab = open_blank_study()
  tab.click("Text")
  expect tab.has_text(css("dialog"), "76s+ is 76s, 87s and so on up to AKs")
  tab.type("Raise range", "76s+")
  tab.click("Paint the chart")
  expect painted_counts(tab) == ["32", "0", "0"]
  tab.click("Text")
  expect tab.value("Raise range") == "AKs, KQs, QJs, JTs, T9s, 98s, 87s, 76s"
}

test "a mistake is named, and a draft that's canceled is forgotten" {
  tab = open_blank_study()
  tab.click("Text")
  tab.type("Raise range", "AA")
  tab.type("Call range", "KK, A10s")
  expect tab.is_visible("“A10s” isn't a hand or a run of hands.")
  expect tab.is_disabled("Paint the chart")
  tab.click("Cancel")
  expect painted_cells(tab) == ""
  tab.click("Text")
  expect tab.value("Raise range") == ""
}

test "text doesn't erase what another tab painted while it was being typed" {
  tab = open_blank_study()
  tab.click("Text")
  paint_cells(open_tab("/"), "Call", "33")
  tab.type("Raise range", "AA")
  tab.click("Paint the chart")
  expect painted_cells(tab) == "AA 33"
}

test "a hand takes its paint from the text if that was changed, and otherwise keeps the newest" {
  set_time_limit(120s)

  // Each way to paint a hand at first, in the text and in another tab gets a combination of its
  // own.
  var at_first = Study {}, typed = Study {}, newest = Study {}, expected = Study {}
  for i, combo in all_combos()[..64] {
    (was, ours, theirs) = (Paint.all[i / 16], Paint.all[i / 4 % 4], Paint.all[i % 4])
    at_first.chart.paint([combo], was)
    typed.chart.paint([combo], ours)
    newest.chart.paint([combo], theirs)
    expected.chart.paint([combo], if ours == was { theirs } else { ours })
  }

  tab = open_with_save(json.encode(at_first))
  tab.click("Text")
  overwrite_save(tab, json.encode(newest))
  text = write_chart(typed.chart)
  tab.type("Raise range", text.raise)
  tab.type("Call range", text.call)
  tab.type("Fold range", text.fold)
  tab.click("Paint the chart")
  expect saved_text(tab) == json.encode(expected)
}

test "on a later street, text warns of what doesn't arrive, and leaves it out" {
  set_time_limit(120s)
  tab = open_own_study(three_streets.replace("/AA////", "/////"))
  tab.click("Text")
  expect tab.is_visible("Ranges as text: turn") and tab.count(css("dialog .warning")) == 0
  tab.type("Raise range", "AA, QQ")
  expect tab.has_text(css("dialog .warning"), "6 combinations will be left out.")

  // One that's typed twice counts once.
  tab.type("Fold range", "QQ, QsQh, 8s7s")
  expect tab.has_text(css("dialog .warning"), "7 combinations will be left out.")
  tab.click("Paint the chart")
  expect painted_counts(tab) == ["3", "0", "0"] and tab.is_visible("10 unpainted.")
  tab.click("Text")
  expect tab.value("Raise range") == "AA" and tab.value("Fold range") == ""
  tab.click("Cancel")
  open_street(tab, "Flop")
  tab.click("Text")
  expect tab.value("Call range") == "AA, AKs, AKo, 8h7h"
}

test "text neither shows nor changes the paint that's remembered for a hand that's out" {
  set_time_limit(120s)
  tab = open_own_study("preflop/raises/AA/KK,QQ//QQ+////")
  tab.click("Text")
  expect tab.value("Raise range") == "AA"
  tab.click("Cancel")
  paint_by_text(tab, "", fold: "AA, KK")
  open_street(tab, "Preflop")
  tab.click("Follow both")
  open_street(tab, "Flop")
  expect painted_counts(tab) == ["12", "0", "6"]
}

fn objections(tab: BrowserTab) -> List<Text> { tab.texts(css("dialog .board .danger")) }

test "the board and the ranges are applied together, as one step" {
  set_time_limit(120s)
  tab = open_tab("/")
  tab.click("New")
  tab.click("Text")
  tab.type("Raise range", "QQ+, AK")
  tab.type("Call range", "99, 87s")
  tab.type("Fold range", "22")
  tab.type("Board", "[Kh 9h 4s]")
  tab.click("Paint the chart")
  expect streets(tab) == "Flop 40" and totals(tab) == "27 7 6 40 1,176"
  tab.click("Undo")
  expect painted_cells(tab) == "" and board_places(tab) == no_board
  tab.click("Redo")
  expect totals(tab) == "27 7 6 40 1,176"
    and board_places(tab) == ["K ♥", "9 ♥", "4 ♠", "turn", "river"]
}

test "typing a river starts no street, and applying it again isn't a step" {
  set_time_limit(120s)
  tab = open_own_study(one_flop)
  expect board_box(tab) == "Kh 9h 4s"
  type_board(tab, "kh,9H 4s 10d2c")
  expect streets(tab) == "River 37" and totals(tab) == "27 7 3 37 1,081"
  expect board_box(tab) == "Kh 9h 4s Td 2c"
  type_board(tab, each("Kh 9h 4s Td 2c", "kh,9H 4s 10d2c"))
  tab.click("Undo")
  expect board_box(tab) == "Kh 9h 4s" and tab.is_disabled("Undo")
}

test "xx leaves a gap, and an empty box leaves no board" {
  set_time_limit(120s)
  tab = open_own_study("QQ+,AK/99,87s/22//Kh9h4sTd2c")
  type_board(tab, "Kh xx 4s Ah")
  expect board_places(tab) == ["K ♥", "flop", "4 ♠", "A ♥", "river"]
    and totals(tab) == "21 10 6 37 1,176"
  type_board(tab, "")
  expect board_places(tab) == no_board and totals(tab) == "34 10 6 50 1,326"
}

test "a board that can't be used says why, and holds back the ranges too" {
  set_time_limit(120s)
  tab = open_own_study("QQ+,AK/99,87s/22//")
  tab.click("Text")
  tab.type("Raise range", "JJ+")
  expect objections(tab) == [] and not tab.is_disabled("Paint the chart")
  for (text, reason) in [
    ("Kh 9h 4", "“4” isn't a card."),
    ("Kh 9z 4s", "“9z” isn't a card."),
    ("2c 3c 4c 5c 6c 7c", "This street has only 5 places."),
    ("10h 9h th", "Th is there twice."),
  ] {
    tab.type("Board", text)
    tab.press_in("Board", "enter")
    expect objections(tab) == [reason] and tab.is_disabled("Paint the chart")
  }

  tab.click("Cancel")
  expect totals(tab) == "34 10 6 50 1,326" and board_places(tab) == no_board
  expect tab.is_disabled("Undo") and board_box(tab) == ""
}

test "Enter in the box applies it once the ranges can be read, and its letters aren't shortcuts" {
  set_time_limit(120s)
  tab = open_blank_study()
  tab.click("Text")
  tab.type("Raise range", "AA, K")
  for key in ["2", "d", "3", "c", "enter"] { tab.press_in("Board", key) }
  expect board_places(tab) == no_board and tab.is_disabled("Paint the chart")
  tab.type("Raise range", "AA")
  tab.press_in("Board", "enter")
  expect board_places(tab) == ["2 ♦", "3 ♣", "flop", "turn", "river"]
    and totals(tab) == "6 0 0 6 1,225"
  expect tab.texts(css(".tools [aria-pressed=true] .label")) == ["Raise"]
}

test "another flop can be typed under the same turn, and a visit keeps it to itself" {
  set_time_limit(120s)
  tab = open_own_study("33////")
  saved = saved_text(tab)
  tab.visit("/#study={three_streets}")
  open_street(tab, "Flop")
  tab.click("Text")
  expect tab.value("Board") == "Kh 9h 4s"
  for (text, reason) in [
    ("Qd 7c 2s 3d", "This street has only 3 places."),
    ("Qd 7c Ah", "Ah is on a later street."),
  ] {
    tab.type("Board", text)
    expect objections(tab) == [reason] and tab.is_disabled("Paint the chart")
  }

  tab.type("Board", "Qd 7c 2s")
  tab.click("Paint the chart")
  expect board_places(tab) == ["Q ♦", "7 ♣", "2 ♠", "A ♥", "river"] and shown_street(tab) == "Flop"
  expect totals(tab) == "12 23 5 40 1,176" and streets(tab) == "Preflop 50, Flop 40, Turn 16"
  tab.reload()
  expect board_places(tab) == ["Q ♦", "7 ♣", "2 ♠", "A ♥", "river"]
  expect saved_text(tab) == saved
}

test "a short flop leaves a gap before the turn, and an earlier preflop has no box" {
  set_time_limit(120s)
  tab = open_tab("/#study={three_streets}")
  open_street(tab, "Flop")
  type_board(tab, "Kh 9h")
  expect tab.is_visible("Chart: All hands, 1225") and board_box(tab) == "Kh 9h"
  open_street(tab, "Turn")
  expect board_box(tab) == "Kh 9h xx Ah"
  open_street(tab, "Preflop")
  tab.click("Text")
  expect tab.count(css("dialog input")) == 0 and not tab.is_disabled("Paint the chart")
}

test "a river that's typed on the last street renames it, and leaves the flop's figures" {
  set_time_limit(120s)
  tab = open_tab("/#study={three_streets}")
  type_board(tab, "[Kh 9h 4s] [Kd] [7h]")
  expect streets(tab) == "Preflop 50, Flop 34, River 14" and shown_street(tab) == "River"
  expect totals(tab) == "6 0 0 14 1,081"
  open_street(tab, "Flop")
  expect totals(tab) == "6 19 9 34 1,176"
}

test "Undo shows the street whose board and paint were typed" {
  set_time_limit(120s)
  tab = open_own_study(three_streets)
  open_street(tab, "Flop")
  tab.click("Text")
  tab.type("Fold range", "")
  tab.type("Board", "Qd 7c 2s")
  tab.click("Paint the chart")
  open_street(tab, "Preflop")
  tab.click("Undo")
  expect shown_street(tab) == "Flop" and totals(tab) == "6 19 9 34 1,176"
  expect tab.is_disabled("Undo")
}

test "a card that another tab picked stays, unless the box's cards were changed" {
  set_time_limit(120s)
  (text, board, figures) = each(
    (none, "K ♥, 9 ♥, 4 ♠, 2 ♣, river", "6 0 0 6 1,128"),
    (some("[kh,9h 4S] xx"), "K ♥, 9 ♥, 4 ♠, 2 ♣, river", "6 0 0 6 1,128"),
    (some("9h Kh 4s"), "9 ♥, K ♥, 4 ♠, turn, river", "6 0 0 6 1,176"),
  )

  tab = open_own_study("////Kh9h4s")
  tab.click("Text")
  pick_cards(open_tab("/"), "2c")
  tab.type("Raise range", "AA")
  if text is some(typed) { tab.type("Board", typed) }
  tab.click("Paint the chart")
  expect board_places(tab).join(", ") == board and totals(tab) == figures
}

test "a typed board has to fit what another tab has done since" {
  set_time_limit(120s)
  tab = open_own_study("AA////Kh9h4s")
  tab.click("Text")
  tab.type("Board", "Kh 9h Qd 2c")
  other = open_tab("/")
  other.click("Pick opponent card 1")
  pick_cards(other, "Qd")
  expect objections(tab) == ["Qd is one of the opponent's cards."]
  other.click("Follow raises")
  expect objections(tab) == ["This street has only 3 places."]
  expect tab.is_disabled("Paint the chart")
  tab.type("Board", "Kh 9h 2c")
  tab.click("Paint the chart")
  expect shown_street(tab) == "Flop"
    and board_places(other) == ["K ♥", "9 ♥", "2 ♣", "turn", "river"]
}

test "if another tab follows preflop, the box goes and the ranges still apply" {
  set_time_limit(120s)
  tab = open_blank_study()
  tab.click("Text")
  tab.type("Raise range", "AA")
  tab.type("Board", each("Kh 9h 4s", "Kh 9"))
  open_tab("/").click("Follow raises")
  expect tab.count(css("dialog input")) == 0
  tab.click("Paint the chart")
  expect streets(tab) == "Preflop 6, Flop 6" and board_places(tab) == no_board
}

test "the buttons stay in the window, and so does the reason under the box that's being typed in" {
  set_time_limit(120s)
  tab = open_own_study(three_streets)
  tab.click("Text")
  expect tab.is_focused("Raise range")
  long_range = all_combos()[..200].map(combo => combo.code()).join(", ")
  tab.paste("Call range", each("QQ", long_range))
  for (width, height) in [
    (1920, 950), (1366, 650), (900, 600), (390, 660), (360, 560), (660, 340),
  ] {
    tab.resize(width, height)
    tab.focus("Raise range")
    tab.focus("Board")
    tab.type("Board", "Kh 9z")
    (frame, fields) = (tab.bounding_box(css("dialog")), tab.bounding_box(css("dialog .fields")))
    expect frame.y >= 0.0 and frame.y + frame.height <= F64(height)
    for box in tab.bounding_boxes(css("dialog button, dialog .warning")) {
      expect box.y >= fields.y + fields.height and box.y + box.height <= frame.y + frame.height
    }

    for box in [tab.bounding_box("Board"), tab.bounding_box(css("dialog .board .danger"))] {
      expect box.y >= fields.y and box.y + box.height <= fields.y + fields.height
    }

    expect not tab.overflows_horizontally(css("dialog, dialog .fields"))
  }
}
