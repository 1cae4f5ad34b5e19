import test_tabs { BrowserTab, becomes_true, css, open_blank_tab, open_tab }
import ./examples { Example }
import ./helpers { study_of }
import ./page_helpers {
  deuces_save, is_a_visit, open_example, open_street, open_with_save, paint_cells, painted_cells,
  painted_counts, pick_cards, saved_study, saved_text, shown_street, three_streets,
}
import ./study { Study, Written }

with test_tabs

test "dealing a card in a link's study leaves one's own saved" {
  tab = open_with_save(deuces_save, "/#study=AA////Kh9h4s")
  tab.click("Deal turn")
  expect saved_text(tab) == deuces_save
}

test "choosing an example leaves one's own study saved" {
  tab = open_with_save(deuces_save)
  open_example(tab, Example.button)
  expect saved_text(tab) == deuces_save
}

test "a visit outlasts a reload, and Keep as mine saves it until it's undone" {
  set_time_limit(120s)
  tab = open_with_save(deuces_save, "/#study=AA////Kh9h4s")
  paint_cells(tab, "Call", "KK")
  pick_cards(tab, "2c")
  tab.reload()
  expect painted_counts(tab) == ["6", "3", "0"] and is_a_visit(tab)
  expect tab.texts(css(".zone .face")) == ["K ♥", "9 ♥", "4 ♠", "2 ♣"]
  other = open_tab("/")
  expect saved_text(tab) == deuces_save and painted_cells(other) == "22"
  tab.click("Share")
  expect (tab.copied() else "").ends_with("/#study=AA/KK///Kh9h4s2c")

  tab.click("Keep as mine")
  expect saved_study(tab).written() == Written { raise: "AA", call: "KK", board: "Kh9h4s2c" }
  expect tab.address() == "/" and not is_a_visit(tab) and painted_cells(other) == "AA KK"
  tab.click("Undo")
  expect saved_study(tab).written() == Written { raise: "22" } and painted_cells(tab) == "22"
}

test "New stays with a visit to an example, and Back to mine ends it" {
  set_time_limit(120s)
  tab = open_with_save(deuces_save)
  open_example(tab, Example.button)
  tab.click("Deal flop")
  tab.click("New")
  expect painted_cells(tab) == "" and is_a_visit(tab) and saved_text(tab) == deuces_save
  tab.click("Back to mine")
  expect painted_counts(tab) == ["6", "0", "0"] and tab.count(css(".zone .face")) == 0
  expect tab.address() == "/" and not is_a_visit(tab)
}

test "one Back ends a visit, and shows what another tab painted meanwhile" {
  set_time_limit(120s)
  is_new_tab = each(true, false)
  tab = open_with_save(deuces_save, if is_new_tab { "/#study=AA////" } else { "/" })
  if not is_new_tab { tab.visit("/#study=AA////") }
  paint_cells(tab, "Raise", "KK QQ JJ")
  paint_cells(open_tab("/"), "Fold", "33")
  expect painted_cells(tab) == "AA KK QQ JJ"
  tab.back()
  expect painted_cells(tab) == "33 22" and painted_counts(tab) == ["6", "0", "6"]
  expect saved_study(tab).written() == Written { raise: "22", fold: "33" } and not is_a_visit(tab)
}

test "Keep as mine stays on the open street, and one's own study comes back on its last" {
  set_time_limit(120s)
  tab = open_with_save(deuces_save, "/#study={three_streets}")
  open_street(tab, "Flop")
  tab.click("Keep as mine")
  expect shown_street(tab) == "Flop" and saved_study(tab) == study_of(three_streets)
  open_example(tab, Example.whole_hand)
  open_street(tab, "Preflop")
  if each(true, false) { tab.back() } else { tab.click("Back to mine") }
  expect shown_street(tab) == "Turn"
}

test "reloading a visit adds nothing to the browser's history" {
  set_time_limit(120s)
  tab = open_with_save(deuces_save, "/?earlier")
  tab.visit("/#study=AA////")
  tab.reload()
  tab.back()
  expect tab.address() == "/" and painted_cells(tab) == "22"
  tab.back()
  expect tab.address() == "/?earlier"
}

test "Back to mine doesn't lead back to a damaged link" {
  tab = open_with_save(deuces_save, "/#study=K")
  open_example(tab, Example.button)
  tab.click("Back to mine")
  expect tab.address() == "/" and painted_cells(tab) == "22"
}

test "a change during a visit leaves the focus, and the zone that's being picked for" {
  tab = open_with_save(deuces_save, "/#study=AA////")
  tab.click("Pick opponent card 1")
  pick_cards(tab, "AsKs")
  expect tab.address() == "/#study=AA///AsKs/" and tab.is_focused("king of spades")
}

test "a visit's notice covers nothing, and leaves the whole chart in the window" {
  set_time_limit(120s)
  tab = open_tab("/#study=AA////Kh9h4s")

  // This has every street, with the widest figures.
  everything = "22+,A2+,K2+,Q2+,J2+,T2+,92+,82+,72+,62+,52+,42+,32"
  plans = ["preflop", "flop", "turn"].map(stage => "{stage}/raises/{everything}///").join("")
  if each(false, true) { tab.visit("/#study={plans}////Kh9h4sAh2c") }
  for (width, height) in [
    (1920, 950), (1366, 650), (1280, 720), (900, 600), (390, 660), (360, 560),
  ] {
    tab.resize(width, height)
    (notice, chart) = (tab.bounding_box(css(".visit")), tab.bounding_box(css(".chart")))
    for box in [notice, chart] { expect box.y >= 0.0 and box.y + box.height <= F64(height) }
    for box in tab.bounding_boxes(css(".page > header, .streets, .easel, .findings")) {
      expect not notice.overlaps(box)
    }

    expect not tab.overflows_horizontally(css("html, .visit, [role=tab], .follow"))
  }
}

test "text that was typed during a visit doesn't reach one's own study after Back" {
  tab = open_with_save(deuces_save, "/#study=AA////")
  tab.click("Text")
  tab.type("Raise range", "AA, KK")
  tab.back()
  expect tab.value("Raise range") == "22"
  tab.click("Paint the chart")
  expect painted_cells(tab) == "22" and saved_text(tab) == deuces_save
}

test "a stroke that began during a visit doesn't go on in one's own study" {
  set_time_limit(120s)
  tab = open_with_save(deuces_save, "/#study=AA////")
  tab.point_at("KK", 10, 10)
  tab.pointer_down()
  match each("Back", "Back to mine") {
    "Back" => tab.back()
    button => tab.press_in(button, "enter")
  }

  tab.point_at("JJ", 10, 10)
  tab.pointer_up()
  expect painted_cells(tab) == "22" and saved_text(tab) == deuces_save
}

test "a change that's unfinished when a visit begins or ends goes no further" {
  set_time_limit(120s)
  (change, way) = each(
    ("stroke", "link"),
    ("stroke", "damaged link"),
    ("stroke", "Back"),
    ("stroke", "Back to mine"),
    ("stroke", "Keep as mine"),
    // The dialog covers the notice's buttons.
    ("text", "link"),
    ("text", "damaged link"),
    ("text", "Back"),
  )

  tab = open_with_save(deuces_save, if way == "link" { "/" } else { "/#study=AA////" })
  if change == "stroke" {
    tab.point_at("KK", 10, 10)
    tab.pointer_down()
  } else {
    tab.click("Text")
    tab.type("Call range", "KK")
  }

  match way {
    "link" => tab.visit("/#study=AA////")
    "damaged link" => tab.visit("/#study=K")
    "Back" => tab.back()
    button => tab.press_in(button, "enter")
  }

  before = (painted_cells(tab), tab.address(), saved_text(tab))
  if change == "stroke" {
    tab.point_at("JJ", 10, 10)
    tab.pointer_up()
  } else {
    tab.click("Paint the chart")
  }

  expect (painted_cells(tab), tab.address(), saved_text(tab)) == before
}
