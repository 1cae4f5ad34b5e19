import json
import test_tabs { BrowserTab, open_blank_tab }
import ./combos { all_cells }
import ./examples { Example }
import ./notation { read_range }
import ./page_helpers { open_example, painted_cells }
import ./study { Study }

with test_tabs

const key = "poker-range-study"

const own_study = `{"raise":"22"}`

fn open_with_own_study(address: Str) -> BrowserTab {
  tab = open_blank_tab()
  tab.store(:local, key, own_study)
  tab.visit(address)
  tab
}

test "dealing a card in a link's study leaves one's own saved" {
  tab = open_with_own_study("/#study=AA////Kh9h4s")
  tab.click("Deal turn")
  expect tab.stored(:local, key) == own_study
}

test "choosing an example leaves one's own study saved" {
  tab = open_with_own_study("/")
  open_example(tab, Example.button)
  expect tab.stored(:local, key) == own_study
}

table Link | range: Str {
  aces     | "AA"
  kings    | "KK"
}

type Move = open(Link) | back | undo | redo | paint | paint_in_another_tab
type Moves = List<Move> where it.size <= 7

// Each move has a cell of its own to paint, so only an unchanged link shows just that link's range.
const fresh_cells: List<Text> = ["TT", "99", "88", "77", "66", "55", "44"]

fn is_a_link(cells: Str) -> Bool { Link.all.any(link => link.range == cells) }

fn saved_study(tab: BrowserTab) -> Study {
  json.try_decode<Study>(tab.stored(:local, key) else "") else panic("no study is saved")
}

fn saved_cells(tab: BrowserTab) -> Text {
  chart = saved_study(tab).chart
  painted = all_cells.filter(cell => chart.paint_of(cell.combos()[0]) != :blank)
  painted.map(cell => cell.name()).join(" ")
}

test "an unchanged link is never saved, and all else is, whatever the student does" (moves: Moves) {
  set_time_limit(120s)
  tab = open_blank_tab()
  tab.store(:local, key, `{"call":"22"}`)
  tab.visit("/")
  tab.visit("/#study=AA////")
  var pages_behind = 1
  for i, move in moves {
    match move {
      :open(link) => if not tab.address().contains(link.range) {
        tab.visit("/#study={link.range}////")
        pages_behind += 1
      }
      :back => if pages_behind > 0 {
        tab.back()
        pages_behind -= 1
      }
      :undo => tab.press("ctrl+z")
      :redo => tab.press("ctrl+shift+z")
      :paint => tab.press_in(fresh_cells[i], "enter")
      :paint_in_another_tab => {
        var theirs = saved_study(tab)
        theirs.chart.paint(read_range(fresh_cells[i]), :fold)
        tab.store(:local, key, json.encode(theirs))
      }
    }

    (shown, saved) = (painted_cells(tab), saved_cells(tab))
    expect not is_a_link(saved)
    expect is_a_link(shown) or shown == saved

    // So a reload shows the same, and Back leaves the link.
    expect tab.address().contains("#") == is_a_link(shown)
  }

  own = saved_cells(tab)
  if is_a_link(painted_cells(tab)) { tab.press("ctrl+z") }
  expect painted_cells(tab) == own and saved_cells(tab) == own
}
