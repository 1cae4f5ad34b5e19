import test_tabs { BrowserTab, css, open_tab }
import ./examples { Example }
import ./page_helpers {
  board_box, board_places, deuces_save, one_flop, open_blank_study, open_own_study, open_with_save,
  opponent, paint_cells, painted_cells, pick_cards, saved_text,
}

with test_tabs

// Makes each choice that the opening of another study might reset.
fn make_choices(tab: BrowserTab) {
  paint_cells(tab, "Inspect", "87s")
  for button in ["Fold tool", "Pick opponent card 1", "Chart: Set, 9"] { tab.click(button) }
}

fn pinned_cells(tab: BrowserTab) -> Text? {
  if tab.count(css(".caption.pinned")) == 0 { return none }
  tab.texts(css(".cell.lit b")).join(" ")
}

test "each way of opening a study resets its own choices, and never the tool or the chosen cell" {
  set_time_limit(120s)
  (way, pinned, next_pick) = each(
    ("link", some("KK 77 22"), "board"),
    ("New", none, "board"),
    ("example", none, "board"),
    ("Keep as mine", some("QQ 99 33"), "opponent"),
    ("Back to mine", some("KK 99 44"), "board"),
  )

  tab = open_own_study(one_flop)
  if way.ends_with("mine") { tab.visit("/#study=99////Qs9d3c") }
  make_choices(tab)
  match way {
    "link" => tab.visit("/#study=KK////Kd7c2s")
    "example" => page_helpers.open_example(tab, Example.bluffs)
    button => tab.click(button)
  }

  tab.hover(css("h1"))
  expect pinned_cells(tab) == pinned
  expect tab.texts(css(".tools [aria-pressed=true] .label")) == ["Fold"]
  expect tab.texts(css(".inspector h2")) == ["87s"]
  pick_cards(tab, "5d")
  expect tab.texts(css(".zone-{next_pick} .face")).has("5 ♦")
}

test "after New, the cards that are picked go to the board" {
  tab = open_blank_study()
  tab.click("Pick opponent card 1")
  pick_cards(tab, "AsKs2c")
  tab.click("New")
  pick_cards(tab, "Qh9h8c")
  expect board_places(tab) == ["Q ♥", "9 ♥", "8 ♣", "turn", "river"] and opponent(tab) == []
}

test "however the board starts over, the next pick goes to it" {
  set_time_limit(120s)
  tab = open_tab("/#study=////2c")
  tab.click("Pick opponent card 1")

  // The opponent is left with no card, one, two, or one of two.
  pick_cards(tab, each("", "As", "AsKs", "AsKsKs"))
  match each("New", "Clear board", "example", "link") {
    "example" => page_helpers.open_example(tab, Example.button)
    "link" => tab.visit("/#study=AA////")
    button => tab.click(button)
  }

  pick_cards(tab, "Qh")
  expect board_places(tab) == ["Q ♥", "flop", "flop", "turn", "river"]
}

test "the opponent that was chosen in a link isn't chosen in one's own study" {
  tab = open_blank_study()
  tab.visit("/#study=AA////")
  tab.click("Pick opponent card 1")
  tab.back()
  pick_cards(tab, "Qh")
  expect board_places(tab) == ["Q ♥", "flop", "flop", "turn", "river"]
}

test "opening an example unpins" {
  tab = open_tab("/")
  tab.click("Chart: Set, 9")
  expect tab.count(css(".cell.lit")) == 3
  page_helpers.open_example(tab, Example.bluffs)
  expect tab.count(css(".cell.lit, .cell.dim")) == 0
}

test "after Back from a link, its text doesn't replace one's own chart" {
  tab = open_blank_study()
  paint_cells(tab, "Call", "22")
  tab.visit("/#study=KK+////")
  tab.click("Text")
  tab.back()
  tab.click("Paint the chart")
  expect painted_cells(tab) == "22"
}

test "a board that was typed during a visit doesn't reach one's own study after Back" {
  set_time_limit(120s)
  tab = open_own_study("22////Kh9h4s")
  tab.visit("/#study=AA////2c")
  tab.click("Text")
  tab.type("Board", "Qd 7c 2s")
  tab.back()
  expect tab.value("Board") == "Kh 9h 4s"
  tab.click("Paint the chart")
  expect board_box(tab) == "Kh 9h 4s" and tab.is_disabled("Undo")
}

test "text that was typed during a visit doesn't reach one's own study after Back" {
  tab = open_with_save(deuces_save, "/#study=AA////")
  tab.click("Text")
  tab.type("Raise range", "AA, KK")
  tab.back()
  expect tab.value("Raise range") == "22"
  tab.click("Paint the chart")
  expect painted_cells(tab) == "22" and saved_text(tab) == deuces_save
}

test "a stroke that began during a visit doesn't go on in one's own study" {
  set_time_limit(120s)
  tab = open_with_save(deuces_save, "/#study=AA////")
  tab.point_at("KK", 10, 10)
  tab.pointer_down()
  match each("Back", "Back to mine") {
    "Back" => tab.back()
    button => tab.press_in(button, "enter")
  }

  tab.point_at("JJ", 10, 10)
  tab.pointer_up()
  expect painted_cells(tab) == "22" and saved_text(tab) == deuces_save
}

test "a change that's unfinished when a visit begins or ends goes no further" {
  set_time_limit(120s)
  (change, way) = each(
    ("stroke", "link"),
    ("stroke", "damaged link"),
    ("stroke", "Back"),
    ("stroke", "Back to mine"),
    ("stroke", "Keep as mine"),
    // The dialog covers the notice's buttons.
    ("text", "link"),
    ("text", "damaged link"),
    ("text", "Back"),
  )

  tab = open_with_save(deuces_save, if way == "link" { "/" } else { "/#study=AA////" })
  if change == "stroke" {
    tab.point_at("KK", 10, 10)
    tab.pointer_down()
  } else {
    tab.click("Text")
    tab.type("Call range", "KK")
  }

  match way {
    "link" => tab.visit("/#study=AA////")
    "damaged link" => tab.visit("/#study=K")
    "Back" => tab.back()
    button => tab.press_in(button, "enter")
  }

  before = (painted_cells(tab), tab.address(), saved_text(tab))
  if change == "stroke" {
    tab.point_at("JJ", 10, 10)
    tab.pointer_up()
  } else {
    tab.click("Paint the chart")
  }

  expect (painted_cells(tab), tab.address(), saved_text(tab)) == before
}
