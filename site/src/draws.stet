// What a combination could still become. It may have several draws, whatever its best hand is.
import ./cards { Card, Rank, ace }
import ./combos { Combo }
import ./poker { Category, best_category, straight_top }

// From the best to the worst.
pub table Draw       | label: Str              | short_label: Str {
  flush_and_straight | "Flush + straight draw" | "combo draw"
  flush              | "Flush draw"            | "flush draw"
  open_ended         | "Open-ended draw"       | "open-ended"
  gutshot            | "Gutshot"               | "gutshot"
  overcards          | "Two overcards"         | "overcards"
  backdoor_flush     | "Backdoor flush draw"   | "backdoor"
}

// There are draws only on the flop and the turn, where the board is out and a card is to come.
pub fn find_draws(combo: Combo, board: [Card]) -> List<Draw> {
  if board.size is not 3..=4 { return [] }

  cards = combo.and_board(board)
  category = best_category(cards)
  suited = if Category.flush.is_above(category) { longest_own_suit(combo, cards) } else { 0 }
  outs = if Category.straight.is_above(category) { straight_outs(cards, board).size } else { 0 }
  Draw.all.filter(draw => match draw {
    :flush_and_straight => suited == 4 and outs > 0
    :flush => suited == 4
    // A double gutshot has the same eight cards to hit, so it's counted here.
    :open_ended => outs >= 2
    :gutshot => outs == 1
    :overcards => category == :high_card and board.all(card => card.rank < combo.low.rank)
    :backdoor_flush => suited == 3 and board.size == 3
  })
}

// Whether the very next card can make a straight or a flush of it.
pub fn Draw.needs_one_card(self) -> Bool { self is not :overcards | :backdoor_flush }

// A suit that's only on the board is nobody's draw.
fn longest_own_suit(combo: Combo, cards: [Card]) -> Int {
  max(
    cards.count(card => card.suit == combo.high.suit),
    cards.count(card => card.suit == combo.low.suit),
  )
}

// The ranks that would give these cards a higher straight than they'd give the board alone.
fn straight_outs(cards: [Card], board: [Card]) -> List<Rank> {
  var outs = List<Rank>()
  for rank in 2..=ace {
    next = Card { rank, suit: :clubs }
    if straight_top(cards + [next]) != straight_top(board + [next]) { outs.push(rank) }
  }

  outs
}
