import test_tabs { BrowserTab, css, open_tab }
import ./page_helpers {
  board_places, open_own_study, open_street, paint_by_text, paint_cells, painted_counts, pick_cards,
  saved_text, shown_street, streets, three_streets, totals,
}

with test_tabs

fn can_follow(tab: BrowserTab) -> Bool { tab.count(css(".follow .segmented :enabled")) > 0 }

// The rows of best hands that the range has any of.
fn range_column(tab: BrowserTab) -> List<Text> {
  tab.texts(css(".hands tr:has(.paint-range:not(.zero)) :is(.name, .paint-range)"))
    .chunks(2)
    .list()
    .map(row => row.join(" "))
}

fn follow_to_the_flop() -> BrowserTab {
  tab = open_tab("/")
  tab.click("New")
  paint_by_text(tab, "QQ+, AK", "99, 87s", "22")
  tab.click("Follow both")
  pick_cards(tab, "Kh9h4s")
  tab
}

test "the flop's range is what was followed, and a stroke on anything else does nothing" {
  set_time_limit(120s)
  tab = follow_to_the_flop()
  expect shown_street(tab) == "Flop" and totals(tab) == "0 0 0 34 1,176"
  expect range_column(tab)
    == ["Set 6", "Overpair 6", "Top pair 12", "Second pair 6", "Miss 4", "All hands 34"]
  expect tab.texts(css(".hands .share small")).last() == "100%" and tab.is_visible("34 unpainted.")
  expect tab.texts(css(".cell:not(.out) b")).join(" ") == "AA AKs AKo KK QQ 99 87s"

  saved = saved_text(tab)
  tab.click("22")
  paint_cells(tab, "Call", "JJ")
  expect totals(tab) == "0 0 0 34 1,176" and saved_text(tab) == saved
  tab.click("Undo")
  expect board_places(tab) == ["K ♥", "9 ♥", "flop", "turn", "river"]
}

test "the turn has the flop's calls, and the earlier streets keep their own figures" {
  set_time_limit(120s)
  tab = follow_to_the_flop()
  paint_by_text(tab, "KK, 99", "AA, AK, 8h7h")
  tab.click("Fold the rest")
  expect totals(tab) == "6 19 9 34 1,176"
  tab.click("Follow calls")
  expect totals(tab) == "0 0 0 19 1,176" and not can_follow(tab)
  expect tab.is_visible("Pick or deal the turn first.")
  pick_cards(tab, "Ah")
  expect totals(tab) == "0 0 0 13 1,128" and can_follow(tab)
  expect range_column(tab) == ["Flush 1", "Set 3", "Two pair 9", "All hands 13"]
  expect tab.texts(css("[role=tab]"))
    == ["Preflop 50 follows both", "Flop 34 follows calls", "Turn 13 last street"]
  expect tab.count(css(".later")) == 0 and tab.texts("87s") == ["87s 1"]

  open_street(tab, "Preflop")
  expect totals(tab) == "34 10 6 50 1,326" and tab.count(css(".later")) == 4
  expect tab.has_text(css(".verdicts"), "Open a later street")
  open_street(tab, "Flop")
  expect totals(tab) == "6 19 9 34 1,176" and tab.texts(css(".later")) == ["A ♥"]
  expect tab.is_visible("Call: Overpair, 6") and tab.is_visible("Call: Flush draw, 1")
  expect tab.texts(css(".follow [aria-pressed=true]")) == ["Calls"]

  tab.click("Follow both")
  expect shown_street(tab) == "Flop" and streets(tab) == "Preflop 50, Flop 34, Turn 19"
  open_street(tab, "Turn")
  expect tab.is_visible("Range: Set, 9")
  tab.click("Undo")
  expect streets(tab) == "Preflop 50, Flop 34, Turn 13"
}

test "a hand that drops out and arrives again has its paint back, even after a reload" {
  set_time_limit(120s)
  tab = open_own_study(three_streets)
  open_street(tab, "Preflop")
  paint_cells(tab, "Fold", "AA")
  open_street(tab, "Flop")
  expect totals(tab) == "6 13 9 28 1,176"
  open_street(tab, "Turn")
  expect totals(tab) == "0 0 0 10 1,128"

  open_street(tab, "Flop")
  tab.reload()
  expect shown_street(tab) == "Turn"
  open_street(tab, "Preflop")
  paint_cells(tab, "Raise", "AA")
  open_street(tab, "Flop")
  expect totals(tab) == "6 19 9 34 1,176"
  open_street(tab, "Turn")
  expect totals(tab) == "3 0 0 13 1,128"

  tab.click("Pick opponent card 1")
  pick_cards(tab, "KsQs")
  open_street(tab, "Preflop")
  expect streets(tab) == "Preflop 40, Flop 25, Turn 10"
  expect tab.is_visible("Chart: All hands, 1225") and tab.count(css(".standings")) == 0
}

test "a flop card can be changed under a turn, which can't be followed meanwhile" {
  set_time_limit(120s)
  tab = open_own_study(three_streets)
  tab.click("Take back the 9 of hearts")
  tab.reload()
  expect board_places(tab) == ["K ♥", "flop", "4 ♠", "A ♥", "river"]
  expect shown_street(tab) == "Turn" and not can_follow(tab)
  expect tab.is_visible("Fill the board's gap first.")
  open_street(tab, "Flop")
  expect totals(tab) == "9 19 9 37 1,225"
  pick_cards(tab, "2h")
  expect board_places(tab) == ["K ♥", "2 ♥", "4 ♠", "A ♥", "river"]
  expect totals(tab) == "9 19 9 37 1,176" and streets(tab) == "Preflop 50, Flop 37, Turn 13"
}

test "dropping the last street leaves its card to the one before" {
  tab = open_own_study(three_streets)
  tab.click("Drop last street")
  expect streets(tab) == "Preflop 50, Turn 28" and totals(tab) == "6 13 9 28 1,128"
  expect board_places(tab)[3] == "A ♥" and tab.count(css(".later")) == 0
  tab.click("Drop last street")
  expect streets(tab) == "Turn 34" and tab.is_disabled("Drop last street")
}

test "an old link is one chart, which can be followed and shared without being saved" {
  set_time_limit(120s)
  tab = open_own_study("33////")
  saved = saved_text(tab)
  tab.visit("/#study=AA/KK/22//Kh9h4s")
  pick_cards(tab, "2c")
  expect streets(tab) == "Turn 12" and totals(tab) == "6 3 3 12 1,128"
  tab.click("Follow raises")
  pick_cards(tab, "As")
  expect streets(tab) == "Turn 12, River 3" and not can_follow(tab)

  open_street(tab, "Turn")
  tab.click("Share")
  (_, some(fragment)) = (tab.copied() else "").cut('#') else panic("no link was copied")
  friend = open_tab("/#{fragment}", browser: "friend")
  expect streets(friend) == "Turn 12, River 3" and shown_street(friend) == "River"
  expect saved_text(tab) == saved
}

test "the keys open a street, which isn't a step for Undo" {
  tab = open_own_study(three_streets)
  tab.focus(css("[role=tab][aria-selected=true]"))
  for (key, street) in [("left", "Flop"), ("home", "Preflop"), ("right", "Flop"), ("end", "Turn")] {
    tab.press(key)
    expect shown_street(tab) == street and tab.is_disabled("Undo")
  }
}

test "Clear board and New flop keep every chart, and New leaves a blank one" {
  set_time_limit(120s)
  tab = open_own_study(three_streets)
  open_street(tab, "Preflop")
  tab.click("Deal river")
  tab.click("New flop")
  expect tab.count(css(".later")) == 3 and totals(tab) == "34 10 6 50 1,326"
  tab.click("Clear board")
  expect streets(tab) == "Preflop 50, Flop 44, Turn 23"
  pick_cards(tab, "Kh9h4sAh")
  open_street(tab, "Turn")
  expect totals(tab) == "3 0 0 13 1,128"
  tab.click("New")
  expect streets(tab) == "Preflop 0" and totals(tab) == "0 0 0 0 1,326"
}

test "a later card that's picked on an earlier street is taken back, and never known twice" {
  tab = open_own_study(three_streets)
  open_street(tab, "Flop")
  pick_cards(tab, "Ah")
  expect board_places(tab) == ["K ♥", "9 ♥", "4 ♠", "turn", "river"]
}

// Leaves the turn of `three_streets` in each way that there is.
fn leave_the_turn(tab: BrowserTab, way: Str) {
  match way {
    "row" => tab.press_in(css("[role=tab][aria-selected=true]"), "left")
    "Undo" => for _ in 0..2 { tab.press("ctrl+z") }
    "link" => tab.visit("/#study={three_streets.replace("Ah", "Ad")}")
    "dropped elsewhere" => open_tab("/").click("Drop last street")
    "replaced elsewhere" => {
      other = open_tab("/#study=flop/both/AA,AK///turn/both/AA,AK///////Kh9h4sAh")
      other.click("Keep as mine")
    }
    button => tab.press_in(button, "enter")
  }
}

fn all_paint(tab: BrowserTab) -> (Text, Text?, List<Text>) {
  (tab.address(), saved_text(tab), painted_counts(tab))
}

test "a held stroke stops when another street opens" {
  set_time_limit(120s)
  way = each(
    "row",
    "Undo",
    "link",
    "Follow raises",
    "Drop last street",
    "New",
    "dropped elsewhere",
    "replaced elsewhere",
  )

  tab = open_own_study(three_streets)
  if way == "link" { tab.visit("/#study={three_streets}") }
  if way == "Undo" {
    open_street(tab, "Flop")
    paint_cells(tab, "Raise", "QQ")
    open_street(tab, "Turn")
  }

  // AKo is raised on the turn, so it goes on to a river too.
  paint_cells(tab, "Raise", if way == "Follow raises" { "AKo" } else { "" })
  tab.point_at("AKs", 10, 10)
  tab.pointer_down()
  leave_the_turn(tab, way)
  before = all_paint(tab)
  tab.point_at("AKo", 10, 10)
  tab.pointer_up()
  expect all_paint(tab) == before
}

test "what a stroke painted before its street was followed or left is a step of its own" {
  set_time_limit(120s)
  way = each("row", "Follow raises", "Drop last street")
  tab = open_own_study(three_streets)
  tab.point_at("AKs", 10, 10)
  tab.pointer_down()
  leave_the_turn(tab, way)
  tab.pointer_up()
  if way == "row" { open_street(tab, "Turn") } else { tab.click("Undo") }
  expect shown_street(tab) == "Turn" and painted_counts(tab) == ["6", "0", "0"]
  tab.click("Undo")
  expect painted_counts(tab) == ["3", "0", "0"] and tab.is_disabled("Undo")
}

test "a Text draft starts over when another street opens under it" {
  set_time_limit(120s)
  way = each("link", "dropped elsewhere", "replaced elsewhere")
  tab = open_own_study(three_streets)
  if way == "link" { tab.visit("/#study={three_streets}") }
  tab.click("Text")
  tab.type("Fold range", "AK")
  leave_the_turn(tab, way)
  before = all_paint(tab)
  expect tab.value("Fold range") != "AK"
  tab.click("Paint the chart")
  expect all_paint(tab) == before
}

test "a Text draft stays with its street while another tab follows it and changes what arrives" {
  set_time_limit(120s)
  tab = open_own_study(three_streets)
  tab.click("Text")
  tab.type("Fold range", "AK")
  other = open_tab("/")
  other.click("Follow both")
  open_street(other, "Flop")
  paint_cells(other, "Fold", "AKo")
  expect tab.has_text(css("dialog .warning"), "12 combinations will be left out.")
  tab.click("Paint the chart")
  expect shown_street(tab) == "Turn" and painted_counts(tab) == ["3", "0", "3"]
  expect streets(other) == "Preflop 50, Flop 34, Turn 7, River 3"
}
