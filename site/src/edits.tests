import test_tabs { BrowserTab, css, open_tab }
import ./page_helpers {
  board_size, open_blank_study, open_with_save, painted_cells, painted_counts, set_up_small_study,
}

with test_tabs

fn shown_study(tab: BrowserTab) -> List<Text> { tab.texts(css(".tools small, .zone")) }

test "each kind of change is saved at once, and is one step for Undo" {
  set_time_limit(120s)
  tab = open_with_save(`{"call":"AA","board":"Kh9h","opponent":"2c"}`)
  watcher = open_tab("/")
  before = shown_study(tab)
  tab.click(
    each(
      "4 of spades",
      "Take back the 2 of clubs",
      "Clear board",
      "Deal flop",
      "Fold the rest",
      "New",
    )
  )
  expect shown_study(tab) != before and shown_study(watcher) == shown_study(tab)
  tab.click("Undo")
  expect shown_study(watcher) == before and tab.is_disabled("Undo")
  tab.click("Redo")
  expect shown_study(tab) != before and shown_study(watcher) == shown_study(tab)
}

test "a card or paint that comes in mid-stroke joins the stroke's step, and Text has its own" {
  set_time_limit(120s)
  (change, left) = each(("2 of clubs", ""), ("Deal flop", ""), ("KK", ""), ("Text", "AA"))
  tab = open_blank_study()
  tab.point_at("AA", 10, 10)
  tab.pointer_down()
  tab.press_in(change, "enter")
  if change == "Text" {
    tab.type("Board", "2c")
    tab.press_in("Board", "enter")
  }

  tab.pointer_up()
  tab.press("ctrl+z")
  expect painted_cells(tab) == left and board_size(tab) == 0
}

test "Fold the rest fills in every blank combination, and no other" {
  tab = open_blank_study()
  set_up_small_study(tab)
  tab.click("Fold the rest")
  expect painted_counts(tab) == ["12", "10", "1,154"]
  tab.click("Clear board")
  expect painted_counts(tab) == ["16", "10", "1,300"]
}
