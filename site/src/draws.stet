// What a combination could still become. It may have several draws, whatever its best hand is.
import ./cards { Card, Rank, Suit, ace }
import ./combos { Combo }
import ./poker { Category, best_category, has_run, makes, straight_top }

// From the best to the worst.
pub table Draw       | label: Str              | short_label: Str {
  flush_and_straight | "Flush + straight draw" | "combo draw"
  flush              | "Flush draw"            | "flush draw"
  open_ended         | "Open-ended draw"       | "open-ended"
  gutshot            | "Gutshot"               | "gutshot"
  overcards          | "Two overcards"         | "overcards"
  backdoor_flush     | "Backdoor flush draw"   | "backdoor"
}

// What a player means by each draw. The code below is proved against this.
pub spec fn has_draw(combo: Combo, board: [Card], draw: Draw) -> Bool {
  cards = [combo.high, combo.low] + board
  to_flush = falls_short(cards, :flush) and has_own_suit(combo, cards, 4)
  to_straight = falls_short(cards, :straight) and any rank: Rank { is_out(rank, cards, board) }
  has_two_outs = any first in 2..=ace {
    any second in 2..=ace {
      first != second and is_out(first, cards, board) and is_out(second, cards, board)
    }
  }

  (is_flop, is_turn) = (board.size == 3, board.size == 4)
  (is_flop or is_turn) and match draw {
    :flush_and_straight => to_flush and to_straight
    :flush => to_flush
    :open_ended => to_straight and has_two_outs
    :gutshot => to_straight and not has_two_outs
    :overcards => combo.high.rank != combo.low.rank
      and falls_short(cards, :straight)
      and every card in board { card.rank < combo.high.rank and card.rank < combo.low.rank }
    :backdoor_flush => is_flop and falls_short(cards, :flush) and has_own_suit(combo, cards, 3)
  }
}

spec fn falls_short(cards: [Card], goal: Category) -> Bool {
  opaque

  every category: Category { Int(category) < Int(goal) or not makes(cards, category) }
}

spec fn has_own_suit(combo: Combo, cards: [Card], length: Int) -> Bool {
  any own in [combo.high, combo.low] { cards.count(card => card.suit == own.suit) == length }
}

// A card of this rank would give the player a straight, and the board alone none that's as high.
spec fn is_out(rank: Rank, cards: [Card], board: [Card]) -> Bool {
  opaque

  next = Card { rank, suit: :clubs }
  any top in 5..=ace {
    has_run(cards + [next], top)
      and every shared in top..=ace { not has_run(board + [next], shared) }
  }
}

// There are draws only on the flop and the turn, where the board is out and a card is to come.
pub fn find_draws(combo: Combo, board: [Card]) -> List<Draw> {
  claim every draw: Draw { result.has(draw) == has_draw(combo, board, draw) }

  if board.size is not 3..=4 { return [] }

  cards = combo.and_board(board)
  category = best_category(cards)
  suited = if Category.flush.is_above(category) { longest_own_suit(combo, cards) } else { 0 }
  is_below_straight = Category.straight.is_above(category)
  outs = if is_below_straight { straight_outs(cards, board).size } else { 0 }
  is_over_board =
    combo.high.rank != combo.low.rank and board.all(card => card.rank < combo.low.rank)

  // The proof takes the draws one at a time.
  prove cards == [combo.high, combo.low] + board
  prove falls_short(cards, :flush) == Category.flush.is_above(category)
  prove falls_short(cards, :straight) == is_below_straight
  prove (suited == 4) == has_draw(combo, board, :flush)
  prove (suited == 3 and board.size == 3) == has_draw(combo, board, :backdoor_flush)
  prove (outs >= 2) == has_draw(combo, board, :open_ended)
  prove (outs == 1) == has_draw(combo, board, :gutshot)
  prove (suited == 4 and outs > 0) == has_draw(combo, board, :flush_and_straight)

  Draw.all.filter(draw => match draw {
    :flush_and_straight => suited == 4 and outs > 0
    :flush => suited == 4
    // A double gutshot has the same eight cards to hit, so it's counted here.
    :open_ended => outs >= 2
    :gutshot => outs == 1
    :overcards => is_below_straight and is_over_board
    :backdoor_flush => suited == 3 and board.size == 3
  })
}

// Whether the very next card can make a straight or a flush of it.
pub fn Draw.needs_one_card(self) -> Bool { self is not :overcards | :backdoor_flush }

// A suit that's only on the board is nobody's draw.
fn longest_own_suit(combo: Combo, cards: [Card]) -> Int {
  max(
    cards.count(card => card.suit == combo.high.suit),
    cards.count(card => card.suit == combo.low.suit),
  )
}

// The ranks that would give these cards a higher straight than they'd give the board alone.
fn straight_outs(cards: [Card], board: [Card]) -> List<Rank> {
  proved require cards.size >= 2 and cards[2..] == board
  claim every rank: Rank { result.has(rank) == is_out(rank, cards, board) }
  claim every i in 1..result.size { result[i - 1] < result[i] }

  var outs = List<Rank>()
  for rank in 2..=ace {
    if gives_own_straight(rank, cards, board) { outs.push(rank) }
  }

  outs
}

fn gives_own_straight(rank: Rank, cards: [Card], board: [Card]) -> Bool {
  proved require cards.size >= 2 and cards[2..] == board
  claim result == is_out(rank, cards, board)

  next = Card { rank, suit: :clubs }
  prove cards == cards[..2] + board
  prove every top: Rank {
    not has_run(board + [next], top) or has_run(cards + [next], top)
  }

  straight_top(cards + [next]) != straight_top(board + [next])
}
