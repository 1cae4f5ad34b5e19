import test_tabs { open_tab }
import ./page_helpers { open_blank_study, paint_cells, painted_cells }

with test_tabs

table Link | range: Str {
  aces     | "AA"
  kings    | "KK"
}

type Move = open(Link) | back | undo | redo | paint | paint_in_another_tab
type Moves = List<Move> where it.size <= 7

// Each move has a cell of its own to paint, so only an unchanged link shows just that link's range.
const fresh_cells: List<Text> = ["TT", "99", "88", "77", "66", "55", "44", "33"]

fn is_a_link(cells: Str) -> Bool { Link.all.any(link => link.range == cells) }

fn check_what_is_saved(moves: [Move]) {
  tab = open_blank_study()
  paint_cells(tab, "Call", "22")
  other = open_tab("/")
  var pages_behind = 0
  for i, move in moves {
    match move {
      :open(link) => if not tab.address().contains(link.range) {
        tab.visit("/#study={link.range}////")
        pages_behind += 1
      }
      :back => if pages_behind > 0 {
        tab.back()
        pages_behind -= 1
      }
      :undo => tab.press("ctrl+z")
      :redo => tab.press("ctrl+shift+z")
      :paint => tab.press_in(fresh_cells[i], "enter")
      :paint_in_another_tab => other.press_in(fresh_cells[i], "enter")
    }

    (shown, saved) = (painted_cells(tab), painted_cells(other))
    expect not is_a_link(saved)
    expect is_a_link(shown) or shown == saved

    // So a reload shows the same, and Back leaves the link.
    expect tab.address().contains("#") == is_a_link(shown)
  }

  saved = painted_cells(other)
  if is_a_link(painted_cells(tab)) { tab.press("ctrl+z") }
  expect painted_cells(tab) == saved and painted_cells(other) == saved
}

test "an unchanged link is never saved, and all else is, whatever the student does" (moves: Moves) {
  set_time_limit(120s)
  check_what_is_saved([Move.open(:aces)] + moves)
}
