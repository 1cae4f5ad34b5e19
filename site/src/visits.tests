import test_tabs { css, open_tab }
import ./examples { Example }
import ./helpers { study_of }
import ./page_helpers {
  board_box, deuces_save, is_a_visit, one_flop, open_blank_study, open_example, open_own_study,
  open_street, open_with_save, paint_cells, painted_cells, painted_counts, pick_cards, saved_study,
  saved_text, shown_street, three_streets, type_board,
}

with test_tabs

test "looking at a link doesn't replace one's own study" {
  tab = open_blank_study()
  paint_cells(tab, "Call", "22")
  guest = open_tab("/#study=KK+////")
  expect painted_cells(guest) == "AA KK" and painted_cells(tab) == "22"
  paint_cells(tab, "Call", "33")
  expect painted_cells(guest) == "AA KK"
  guest.click("Back to mine")
  expect painted_cells(guest) == "33 22"
}

test "dealing a card in a link's study leaves one's own saved" {
  tab = open_with_save(deuces_save, "/#study=AA////Kh9h4s")
  tab.click("Deal turn")
  expect saved_text(tab) == deuces_save
}

test "choosing an example leaves one's own study saved" {
  tab = open_with_save(deuces_save)
  open_example(tab, Example.button)
  expect saved_text(tab) == deuces_save
}

test "New stays with a visit to an example, and Back to mine ends it" {
  set_time_limit(120s)
  tab = open_with_save(deuces_save)
  open_example(tab, Example.button)
  tab.click("Deal flop")
  tab.click("New")
  expect painted_cells(tab) == "" and is_a_visit(tab) and saved_text(tab) == deuces_save
  tab.click("Back to mine")
  expect painted_counts(tab) == ["6", "0", "0"] and tab.count(css(".zone .face")) == 0
  expect tab.address() == "/" and not is_a_visit(tab)
}

test "one's own study is still the saved one when Undo or Redo comes back to a link's" {
  tab = open_blank_study()
  paint_cells(tab, "Call", "22")
  tab.visit("/#study=KK+////")
  for button in each(["New", "Undo", "Redo", "Undo"], ["Deal flop", "Undo"]) { tab.click(button) }
  expect painted_cells(tab) == "AA KK" and tab.count(css(".zone .face")) == 0
  tab.close()
  expect painted_cells(open_tab("/")) == "22"
}

test "a change during a visit leaves the focus, and the zone that's being picked for" {
  tab = open_with_save(deuces_save, "/#study=AA////")
  tab.click("Pick opponent card 1")
  pick_cards(tab, "AsKs")
  expect tab.address() == "/#study=AA///AsKs/" and tab.is_focused("king of spades")
}

test "a change to a shared study outlasts a reload" {
  tab = open_tab("/#study=KK+////")
  paint_cells(tab, "Call", "22")
  expect tab.address() == "/#study=KK+/22///" and tab.is_enabled("Undo")
  tab.reload()
  expect painted_cells(tab) == "AA KK 22"
}

test "a visit outlasts a reload, and Keep as mine saves it until it's undone" {
  set_time_limit(120s)
  tab = open_with_save(deuces_save, "/#study=AA////Kh9h4s")
  paint_cells(tab, "Call", "KK")
  pick_cards(tab, "2c")
  tab.reload()
  expect painted_counts(tab) == ["6", "3", "0"] and is_a_visit(tab)
  expect tab.texts(css(".zone .face")) == ["K ♥", "9 ♥", "4 ♠", "2 ♣"]
  other = open_tab("/")
  expect saved_text(tab) == deuces_save and painted_cells(other) == "22"
  tab.click("Share")
  expect (tab.copied() else "").ends_with("/#study=AA/KK///Kh9h4s2c")

  tab.click("Keep as mine")
  expect saved_study(tab) == study_of("AA/KK///Kh9h4s2c")
  expect tab.address() == "/" and not is_a_visit(tab) and painted_cells(other) == "AA KK"
  tab.click("Undo")
  expect saved_study(tab) == study_of("22////") and painted_cells(tab) == "22"
}

test "Keep as mine stays on the open street, and one's own study comes back on its last" {
  set_time_limit(120s)
  tab = open_with_save(deuces_save, "/#study={three_streets}")
  open_street(tab, "Flop")
  tab.click("Keep as mine")
  expect shown_street(tab) == "Flop" and saved_study(tab) == study_of(three_streets)
  open_example(tab, Example.whole_hand)
  open_street(tab, "Preflop")
  if each(true, false) { tab.back() } else { tab.click("Back to mine") }
  expect shown_street(tab) == "Turn"
}

test "a study that a link replaced can still be brought back after a look at another link" {
  tab = open_blank_study()
  paint_cells(tab, "Call", "22")
  tab.visit("/#study=KK+////")
  paint_cells(tab, "Call", "33")
  tab.click("Keep as mine")
  tab.visit("/#study=AKs////")
  tab.back()
  expect painted_cells(tab) == "AA KK 33" and tab.is_disabled("Redo")
  tab.click("Undo")
  expect painted_cells(tab) == "22"
}

test "Back leaves a shared study for one's own" {
  tab = open_blank_study()
  paint_cells(tab, "Call", "22")
  tab.visit("/#study=KK+////")
  expect painted_cells(tab) == "AA KK"
  tab.back()
  expect painted_cells(tab) == "22"
}

test "one Back ends a visit, and shows what another tab painted meanwhile" {
  set_time_limit(120s)
  is_new_tab = each(true, false)
  tab = open_with_save(deuces_save, if is_new_tab { "/#study=AA////" } else { "/" })
  if not is_new_tab { tab.visit("/#study=AA////") }
  paint_cells(tab, "Raise", "KK QQ JJ")
  paint_cells(open_tab("/"), "Fold", "33")
  expect painted_cells(tab) == "AA KK QQ JJ"
  tab.back()
  expect painted_cells(tab) == "33 22" and painted_counts(tab) == ["6", "0", "6"]
  expect saved_study(tab) == study_of("22//33//") and not is_a_visit(tab)
}

test "after Back from a link, Undo can't erase what another tab did meanwhile" {
  tab = open_blank_study()
  paint_cells(tab, "Call", "22")
  tab.visit("/#study=KK+////")
  paint_cells(open_tab("/"), "Call", "33")
  tab.back()
  expect painted_cells(tab) == "33 22" and tab.is_disabled("Undo")
}

test "after a second link, Back shows one's own study, and doesn't save the first link's" {
  tab = open_blank_study()
  paint_cells(tab, "Call", "22")
  tab.visit("/#study=KK+////")
  tab.visit("/#study=AKs////")
  expect painted_cells(tab) == "AKs" and tab.is_disabled("Undo")
  tab.back()
  expect painted_cells(tab) == "22"
  tab.reload()
  expect painted_cells(tab) == "22"

  // The first link is still there, one step further back.
  tab.back()
  expect painted_cells(tab) == "AA KK"
  tab.back()
  expect painted_cells(tab) == "22"
}

test "the address follows Undo and Redo, and Forward returns to a visit as it stood" {
  tab = open_blank_study()
  paint_cells(tab, "Call", "22")
  tab.visit("/#study=KK+,AKs////")
  paint_cells(tab, "Call", "33")
  tab.click("Undo")
  expect painted_cells(open_tab(tab.address(), browser: "friend")) == "AA AKs KK"
  tab.click("Redo")
  tab.back()
  expect painted_cells(tab) == "22"
  tab.forward()
  expect painted_cells(tab) == "AA AKs KK 33"
}

test "reloading a visit adds nothing to the browser's history" {
  set_time_limit(120s)
  tab = open_with_save(deuces_save, "/?earlier")
  tab.visit("/#study=AA////")
  tab.reload()
  tab.back()
  expect tab.address() == "/" and painted_cells(tab) == "22"
  tab.back()
  expect tab.address() == "/?earlier"
}

test "a damaged link is refused" {
  paint_cells(open_blank_study(), "Call", "22")
  tab = open_tab(each("/#study=KK+/QQ", "/#study=KK+///As/AsKd2c", "/#study=K////"))
  expect painted_cells(tab) == "22" and tab.has_text(css(".toast"), "damaged")
}

test "a link's board is read more strictly than the Board box" {
  set_time_limit(120s)
  (board, opens, read_as) = each(
    ("kh9H4Sxx", true, "Kh 9h 4s"),
    ("Kh9h10d", false, "Kh 9h Td"),
    ("KhXX4s", false, "Kh xx 4s"),
    ("Kh,9h,4s", false, "Kh 9h 4s"),
  )

  tab = open_own_study(one_flop)
  tab.visit("/#study=AA////{board}")
  expect is_a_visit(tab) == opens and tab.is_visible(css(".toast")) == not opens
  expect painted_counts(tab) == if opens { ["6", "0", "0"] } else { ["27", "7", "6"] }
  expect board_box(tab) == "Kh 9h 4s"
  tab.click("Clear board")
  type_board(tab, board)
  expect board_box(tab) == read_as
}

test "Back to mine doesn't lead back to a damaged link" {
  tab = open_with_save(deuces_save, "/#study=K")
  open_example(tab, Example.button)
  tab.click("Back to mine")
  expect tab.address() == "/" and painted_cells(tab) == "22"
}

test "a visit's notice covers nothing, and leaves the whole chart in the window" {
  set_time_limit(120s)
  tab = open_tab("/#study=AA////Kh9h4s")

  // This has every street, with the widest figures.
  everything = "22+,A2+,K2+,Q2+,J2+,T2+,92+,82+,72+,62+,52+,42+,32"
  plans = ["preflop", "flop", "turn"].map(stage => "{stage}/raises/{everything}///").join("")
  if each(false, true) { tab.visit("/#study={plans}////Kh9h4sAh2c") }
  for (width, height) in [
    (1920, 950), (1366, 650), (1280, 720), (900, 600), (390, 660), (360, 560),
  ] {
    tab.resize(width, height)
    (notice, chart) = (tab.bounding_box(css(".visit")), tab.bounding_box(css(".chart")))
    for box in [notice, chart] { expect box.y >= 0.0 and box.y + box.height <= F64(height) }
    for box in tab.bounding_boxes(css(".page > header, .streets, .easel, .findings")) {
      expect not notice.overlaps(box)
    }

    expect not tab.overflows_horizontally(css("html, .visit, [role=tab], .follow"))
  }
}
