// How the keyboard moves about the chart and the deck.
import ./cards { Card, Suit, ace }
import ./combos { Cell, chart_side }

// An arrow in a chord is the browser's, as Alt and Left is Back.
pub fn is_chord(event: KeyEvent) -> Bool { event.alt or event.ctrl or event.meta }

// The cell that a key moves to, which stops at the chart's edge. It's none for any other key.
pub fn cell_after_key(cell: Cell, key: Str) -> Cell? {
  last = chart_side - 1
  match key {
    "ArrowUp" => Cell { ..cell, row: max(cell.row - 1, 0) }
    "ArrowDown" => Cell { ..cell, row: min(cell.row + 1, last) }
    "ArrowLeft" => Cell { ..cell, column: max(cell.column - 1, 0) }
    "ArrowRight" => Cell { ..cell, column: min(cell.column + 1, last) }
    "Home" => Cell { ..cell, column: 0 }
    "End" => Cell { ..cell, column: last }
    else => none
  }
}

// The same for the deck, which has the aces on the left and the spades at the top.
pub fn card_after_key(card: Card, key: Str) -> Card? {
  match key {
    "ArrowLeft" => Card { ..card, rank: min(card.rank + 1, ace) }
    "ArrowRight" => Card { ..card, rank: max(card.rank - 1, 2) }
    "ArrowUp" => Card { ..card, suit: Suit.all[min(Int(card.suit) + 1, 3)] }
    "ArrowDown" => Card { ..card, suit: Suit.all[max(Int(card.suit) - 1, 0)] }
    else => none
  }
}
