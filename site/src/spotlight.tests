import test_tabs { BrowserTab, css, open_tab }
import ./page_helpers {
  open_blank_study, open_own_study, open_street, painted_counts, pick_cards, set_up_small_study,
  three_streets,
}

with test_tabs

fn lit_texts(tab: BrowserTab) -> List<Text> { tab.texts(css(".cell.lit")) }

test "pointing at a total lights the cells behind it, with each one's part" {
  tab = open_blank_study()
  set_up_small_study(tab)
  tab.hover("Range: Backdoor flush draw, 15")
  expect lit_texts(tab) == ["AA 3/6", "AKs 1/3", "QJs 1/4", "T9s 1/3", "33 3/6", "72o 6/12"]
  expect tab.is_visible("15 combos in 6 cells")
  tab.hover("Chart: Set, 9")
  expect lit_texts(tab) == ["KK 3/3", "99 3/3", "44 3/3"]
  expect tab.count(css(".thumbnail .on")) == 3
  tab.hover(css("h1"))
  expect lit_texts(tab) == []
}

test "a pinned total stays lit, and follows the cards until its row goes" {
  tab = open_blank_study()
  set_up_small_study(tab)
  tab.click("Call: Gutshot, 4")
  pick_cards(tab, "Qc")
  expect lit_texts(tab) == ["QJs 3/3"]
  pick_cards(tab, "2c")
  expect tab.count(css(".cell.lit, .cell.dim")) == 0
}

test "a verdict card's light goes when its flop does, whether it's pinned or pointed at" {
  tab = open_blank_study()
  set_up_small_study(tab)
  if each(true, false) { tab.click("Raise: Strong, 12") } else { tab.hover("Raise: Strong, 12") }
  expect lit_texts(tab) == ["AA 6/6", "AKs 3/3", "KK 3/3"]
  tab.press("ctrl+z")
  expect tab.count(css(".verdict")) == 0 and tab.count(css(".cell.lit, .cell.dim")) == 0
}

test "pointing at another total lights that one, and the pinned one then comes back" {
  tab = open_blank_study()
  tab.click("Chart: Pocket pair, 78")
  tab.hover("Chart: Ace high, 192")
  expect tab.is_visible("192 combos in 24 cells") and not tab.is_visible("Make these Raise")
  tab.hover(css("h1"))
  expect tab.is_visible("78 combos in 13 cells") and tab.is_visible("Make these Raise")
}

test "a second click unpins" {
  tab = open_blank_study()
  set_up_small_study(tab)
  tab.click("Call: Gutshot, 4")
  expect tab.count(css(".cell.dim")) == 168
  tab.click("Call: Gutshot, 4")
  expect tab.count(css(".cell.dim")) == 0
}

test "a pinned total can be painted, without the other suits in its cells" {
  tab = open_blank_study()
  set_up_small_study(tab)
  tab.click("Range: Flush draw, 1")
  tab.click("Make these Raise")
  expect painted_counts(tab) == ["13", "9", "15"] and lit_texts(tab) == []
  expect tab.attribute("QJs", "aria-description") == "4 left: 1 raise, 3 call, 0 fold"
}

test "Escape unpins, and so does the caption's button" {
  tab = open_blank_study()
  tab.click("Chart: Pocket pair, 78")
  expect tab.count(css(".cell.lit")) == 13
  if each(true, false) { tab.press("escape") } else { tab.click("Unpin") }
  expect tab.count(css(".cell.lit")) == 0
}

test "painting a total leaves alone its row's other actions, and the combinations that are blocked" {
  tab = open_blank_study()
  set_up_small_study(tab)
  tab.click("Call: Miss, 4")
  tab.click("Make these Unpainted")
  tab.click("Raise: Set, 3")
  tab.click("Make these Call")
  tab.click("Text")
  expect tab.value("Raise range") == "AA, AKs, KsKh, KhKd, KhKc"
  expect tab.value("Call range") == "33, KsKd, KsKc, KdKc"
  expect tab.value("Fold range") == "T9s, 72o"
}

test "a blocked combination that Paint as left alone is back in its old paint on another board" {
  tab = open_own_study("AK////Kh9h4s")
  tab.click(css(".hands [aria-label='Raise: All hands, 12']"))
  tab.click("Make these Fold")
  expect painted_counts(tab) == ["0", "0", "12"]
  tab.click("Clear board")
  expect painted_counts(tab) == ["4", "0", "12"]
}

test "painting a Chart total, or folding the rest, reaches only what arrives on the open street" {
  set_time_limit(120s)
  tab = open_own_study(three_streets)
  open_street(tab, "Flop")
  tab.click("Chart: Two pair, 27")
  expect tab.is_disabled("Make these Call")
  tab.click("Chart: Set, 9")
  expect tab.has_text(css(".caption"), "9 combos in 3 cells")
    and tab.has_text(css(".caption"), "3 out")
  tab.click("Make these Unpainted")
  expect tab.is_visible("6 unpainted.")
  tab.click("Fold the rest")
  expect painted_counts(tab) == ["0", "19", "15"] and tab.is_visible("0 unpainted.")

  // Neither left any paint on 44, for it to arrive with.
  open_street(tab, "Preflop")
  tab.press_in("44", "enter")
  expect painted_counts(tab) == ["40", "10", "6"]
  open_street(tab, "Flop")
  expect tab.is_visible("3 unpainted.")
}

test "on a small laptop, a draw's cells can be seen while it's pointed at" {
  set_time_limit(120s)
  tab = open_tab("/")
  tab.resize(1366, 650)
  tab.scroll_by(css(".felt"), 0.0, 2000.0)
  tab.hover("Chart: Two overcards, 16")
  expect tab.texts(css(".cell.lit b")) == ["AKs", "AKo"]
  expect tab.bounding_box("AKs").y >= 0.0
}

test "beside the totals, the whole chart is in the window at the foot of the page" {
  set_time_limit(120s)
  tab = open_tab("/")
  for width in [900, 1366, 1920] {
    for height in [580, 650, 720, 750, 800, 1080] {
      tab.resize(width, height)
      tab.hover("Chart: Two overcards, 16")
      tab.scroll_by("Chart: Two overcards, 16", 0.0, 2000.0)
      box = tab.bounding_box(css(".chart"))
      expect box.y >= 0.0 and box.y + box.height <= F64(height)
      expect not tab.overflows_horizontally(css(".easel"))
    }
  }

  // The suits under it can still be reached.
  tab.resize(1366, 580)
  tab.click(css(".combo:last-child"))
  expect tab.attribute(css(".combo:last-child"), "aria-description") == "Raise"
}
