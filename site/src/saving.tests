import test_tabs { becomes_true, css, open_tab }
import ./examples { Example }
import ./page_helpers {
  damaged_save, deuces_save, open_blank_study, open_example, open_with_save, overwrite_save,
  paint_cells, painted_cells, painted_counts, pick_cards, save_key, saved_text, says_unreadable,
  set_up_small_study,
}

with test_tabs

test "the study outlasts a reload, and so does an Undo" {
  tab = open_blank_study()
  set_up_small_study(tab)
  paint_cells(tab, "Raise", "22")
  tab.click("Undo")
  tab.reload()
  expect painted_counts(tab) == ["12", "10", "15"]
}

// Saved studies, and links that people have sent, depend on every letter of these.
test "a study is saved, and put in the address, as exactly this text" {
  set_time_limit(120s)
  link = "/#study=preflop/both/QQ+,AK/99,87s/22/KK,AsKs/AA/87s/2c/Khxx4s"
  tab = open_tab(link)
  tab.click("Keep as mine")
  expect saved_text(tab)
    == `{"raise":"KK, AsKs","call":"AA","fold":"87s","board":"Khxx4s","opponent":"2c","plans":[{"stage":"preflop","followed":"both","raise":"QQ+, AKs, AKo","call":"99, 87s","fold":"22"}]}`
  tab.visit(link)
  pick_cards(tab, "Qd")
  expect tab.address() == "/#study=preflop/both/QQ+,AKs,AKo/99,87s/22/KK,AsKs/AA/87s/2c/KhQd4s"
}

test "two tabs share the study, and neither's Undo erases the other's work" {
  (first, second) = (open_blank_study(), open_tab("/"))
  paint_cells(first, "Raise", "AA")
  paint_cells(second, "Call", "KK")
  expect painted_cells(first) == "AA KK" and first.is_disabled("Undo")
  second.click("Undo")
  expect painted_cells(first) == "AA"
}

test "painting goes on when the browser can't save" {
  tab = open_blank_study()
  tab.set_storage_full(true)
  paint_cells(tab, "Raise", "AA KK")
  expect painted_cells(tab) == "AA KK"
}

test "a damaged save is set aside, and the page still opens" {
  tab = open_with_save(each("[", `{"board":"AsAs"}`, `{"call":"ZZ"}`))
  expect tab.texts(css(".zone .face")) == ["Q ♥", "9 ♥", "8 ♣"]
}

test "the page says so when an example stands in for a save, and keeps the damaged text" {
  set_time_limit(120s)
  is_by_link = each(false, true)
  tab = open_with_save(damaged_save, if is_by_link { "/#study=AA////" } else { "/" })
  if is_by_link { tab.click("Back to mine") }
  expect painted_counts(tab) == ["98", "145", "81"] and says_unreadable(tab)
  pick_cards(tab, "2c")
  tab.reload()
  expect tab.is_visible("Take back the 2 of clubs") and not says_unreadable(tab)
  expect tab.stored(:local, "{save_key}.unread") == damaged_save
}

test "someone with no save isn't told that it couldn't be read" {
  tab = open_tab("/")
  expect painted_counts(tab) == ["98", "145", "81"] and not says_unreadable(tab)
}

test "a tab that's open when the save is damaged goes on showing the study, and doesn't say otherwise" {
  tab = open_with_save(deuces_save)
  overwrite_save(tab, damaged_save)
  expect painted_cells(tab) == "22" and not says_unreadable(tab)
}

test "another tab says so too, when Undo goes back to the example" {
  set_time_limit(120s)
  (first, second) = (open_with_save(damaged_save), open_tab("/"))
  for tab in [first, second] {
    pick_cards(tab, "2c")
    expect not says_unreadable(first) and not says_unreadable(second)
    tab.click("Undo")
    for either in [first, second] {
      expect says_unreadable(either) and painted_counts(either) == ["98", "145", "81"]
    }
  }
}

test "a change makes the example one's own, unless the browser couldn't save it" {
  set_time_limit(120s)
  tab = open_with_save(damaged_save)
  is_full = each(false, true)
  tab.set_storage_full(is_full)
  pick_cards(tab, "2c")
  expect tab.is_visible("This is now your own study.")
  tab.reload()
  expect says_unreadable(tab) == is_full and not tab.is_visible("This is now your own study.")
}

test "the notice follows Undo and Redo of a visit that replaced a damaged save, in that tab alone" {
  set_time_limit(120s)
  tab = open_with_save(`{`, "/#study=AA////")
  tab.click("Keep as mine")
  expect tab.is_visible("This is now your own study.")
  tab.click("Undo")
  expect painted_counts(tab) == ["98", "145", "81"] and says_unreadable(tab)
  tab.click("Redo")
  expect painted_cells(tab) == "AA" and tab.is_visible("This is now your own study.")
  other = open_tab("/")
  expect other.count(css(".notice")) == 0 and tab.count(css(".notice")) == 1
  pick_cards(other, "2c")
  expect tab.count(css(".notice")) == 0
}

test "the first example isn't a stand-in once it's been kept on purpose" {
  set_time_limit(120s)
  tab = open_with_save(damaged_save)
  for button in ["New", "Undo"] { tab.click(button) }
  open_example(tab, Example.bare_calls)
  tab.click("Keep as mine")
  tab.reload()
  expect painted_counts(tab) == ["98", "145", "81"] and not says_unreadable(tab)
}

test "the message is in sight after a visit, however far the page was scrolled" {
  set_time_limit(120s)
  tab = open_with_save(damaged_save)
  tab.resize(375, 553)
  tab.scroll_by(css(".felt"), 0, 200)
  tab.visit("/#study=AA////")
  tab.scroll_by(css(".felt"), 0, 200)
  expect tab.bounding_box(css(".visit")).y < 0.0
  tab.back()
  expect becomes_true(1s, () => tab.bounding_box(css(".damaged")).y >= 0.0)
}

test "a damaged link doesn't call the example one's own study" {
  tab = open_with_save(damaged_save, "/#study=K")
  expect says_unreadable(tab) and tab.has_text(css(".toast"), "That link is damaged")
  expect not tab.has_text(css(".toast"), "your own study")
}

test "the chart stays put when a first click saves the example, so a second paints the same cell" {
  set_time_limit(120s)
  tab = open_with_save(damaged_save)
  tab.resize(each(320, 375, 800), 700)
  before = tab.bounding_box(css(".chart"))
  tab.double_click("Q5s")
  expect painted_counts(tab) == ["101", "145", "81"] and not says_unreadable(tab)
  expect tab.bounding_box(css(".chart")) == before
}
