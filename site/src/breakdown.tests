import test_tabs { css, open_tab }
import ./page_helpers { open_blank_study, paint_cells, pick_cards, rows, set_up_small_study }

with test_tabs

test "with no cards known, the chart holds 1,326 combinations" {
  tab = open_blank_study()
  expect tab.texts(css(".hands thead tr"))
    == ["Best hand Share of range Raise Call Fold Range Chart"]
  expect rows(tab, "hands") == [
    "Pocket pair 0% 0 0 0 0 78",
    "Ace high 0% 0 0 0 0 192",
    "King high or less 0% 0 0 0 0 1,056",
    "All hands 0% 0 0 0 0 1,326",
  ]
  expect tab.is_visible("Draws are counted on the flop and the turn.")
}

test "each action's best hands and draws are counted" {
  set_time_limit(120s)
  tab = open_blank_study()
  set_up_small_study(tab)
  expect rows(tab, "hands") == [
    "Set 8% 3 0 0 3 9",
    "Two pair 0% 0 0 0 0 27",
    "Overpair 16% 6 0 0 6 6",
    "Top pair 8% 3 0 0 3 120",
    "Second pair 8% 0 0 3 3 138",
    "Low pair 16% 0 6 0 6 156",
    "Ace high 0% 0 0 0 0 144",
    "Miss 43% 0 4 12 16 576",
    "All hands 100% 12 10 15 37 1,176",
  ]

  // Two of 11 hearts draw to a flush, and QJ, QT and JT to a straight. A backdoor draw is one of
  // those hearts with one of 38 other cards, or two of 12 spades.
  expect rows(tab, "draws") == [
    "Flush + straight draw 3% 0 1 0 1 3",
    "Flush draw 3% 0 1 0 1 55",
    "Gutshot 11% 0 4 0 4 48",
    "Backdoor flush draw 41% 4 4 7 15 484",
  ]
}

test "on a paired river, each row has its own name, count and grade" {
  tab = open_tab("/#study=////8h8d9hQh4c")

  // Ten hearts are left, and JT makes the straight. An eight with a Q, 9 or 4 fills up, as do QQ,
  // 99 and 44. Thirty-six cards pair nothing.
  expect rows(tab, "hands") == [
    "Straight flush 0% 0 0 0 0 1",
    "Four of a kind 0% 0 0 0 0 1",
    "Full house 0% 0 0 0 0 27",
    "Flush 0% 0 0 0 0 44",
    "Straight 0% 0 0 0 0 15",
    "Trips 0% 0 0 0 0 72",
    "Two pair 0% 0 0 0 0 9",
    "Overpair + board pair 0% 0 0 0 0 12",
    "Top pair + board pair 0% 0 0 0 0 117",
    "Second pair + board pair 0% 0 0 0 0 129",
    "Low pair + board pair 0% 0 0 0 0 129",
    "Board's pair 0% 0 0 0 0 525",
    "All hands 0% 0 0 0 0 1,081",
  ]
  expect tab.count(css(".hands .band-strong")) == 9
  expect tab.texts(css(".hands .name:has(.band-medium)")) == ["Second pair + board pair"]
  expect tab.texts(css(".hands .name:has(.band-weak)")) == ["Low pair + board pair", "Board's pair"]
}

test "a two pair that loses to top pair has its own row, and can't save a call from its flag" {
  tab = open_tab("/#study=Q5/95///2s2dQc9h5s")
  expect tab.is_visible("Chart: Two pair, 18") and tab.is_visible("Call: Low two pair, 9")
  expect tab.texts(css(".verdict")) == ["Only strong hands", "Nothing strong", "No hands"]
}

test "draws are counted on the turn too, and go on the river" {
  set_time_limit(120s)
  tab = open_blank_study()
  paint_cells(tab, "Call", "A2s T8s")
  pick_cards(tab, "Kh9h4s7d")

  // T8, 86, 65 and JT have two ranks to hit. QJ, QT, J8, T6, 85, 63 and 53 have one.
  expect rows(tab, "draws") == [
    "Flush + straight draw 13% 0 1 0 1 11",
    "Flush draw 25% 0 2 0 2 55",
    "Open-ended draw 50% 0 4 0 4 64",
    "Gutshot 0% 0 0 0 0 112",
  ]
  expect tab.is_visible("Call: Weak, drawing, 5") and tab.is_visible("Call: Weak, no draw, 3")
  pick_cards(tab, "3c")
  expect rows(tab, "draws") == [] and tab.is_visible("Call: Weak, no draw, 8")
}

test "ace-king on a paired flop has two overcards, and is still weak with no draw" {
  tab = open_tab("/#study=/AK///7s7d2c")

  // Any two of the seven ranks from the eight up make 21 times 16.
  expect rows(tab, "draws").has("Two overcards 100% 0 16 0 16 336")
  expect tab.texts(css(".verdict")) == ["No hands", "Only weak hands", "No hands"]
  expect tab.is_visible("Call: Weak, no draw, 16")
}

test "two overcards leave out the hands that have made a straight or a flush" {
  // QJ is a straight on the second board, and two hearts are a flush on the third.
  (board, count) = each(("7s7d2c2h", 336), ("9s9d8cTh", 80), ("7h7d2h3h", 315))
  expect open_tab("/#study=////{board}").is_visible("Chart: Two overcards, {count}")
}

test "nothing has two overcards beside four of a kind, or on a river" {
  tab = open_tab("/#study=////{each("7s7d7c7h", "7s7d2c2h3d", "9s7d4c3h2d")}")
  expect rows(tab, "draws") == []
}

test "a turn that leaves no draws says so" {
  expect open_tab("/#study=////7s7h7d7c").is_visible("No hand has a draw on this board.")
}

test "the range is compared with the opponent once both cards are known" {
  set_time_limit(120s)
  tab = open_blank_study()
  set_up_small_study(tab)
  tab.click("Pick opponent card 1")
  pick_cards(tab, "As")
  expect rows(tab, "standings") == []
  pick_cards(tab, "Kd")
  expect rows(tab, "standings")
    == ["Ahead 13% 4 0 0 4 31", "Tied 3% 1 0 0 1 6", "Behind 83% 0 10 15 25 1,044"]
  expect tab.has_text(css(".standings"), "The opponent's best hand: pair.")
}

test "no column is cut off, on a laptop or a phone" {
  set_time_limit(120s)
  tab = open_blank_study()
  set_up_small_study(tab)
  for width in [1360, 920, 360] {
    tab.resize(width, 800)
    expect not tab.overflows_horizontally(css(".hands .totals"))
    expect not tab.overflows_horizontally(css("html"))
  }
}
