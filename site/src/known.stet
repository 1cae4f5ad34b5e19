// The cards that are face up: the shared ones, and the two that the range is up against.
import ./cards { Card, deck }
import ./combos { Combo }

pub const flop_size = 3

pub table Zone | label: Str | capacity: Int {
  board        | "Board"    | 5
  opponent     | "Opponent" | 2
}

pub type Known { pub readonly board: List<Card>, pub readonly opponent: List<Card> }
  claim @board.size <= 5 and @opponent.size <= 2
  // No card is face up twice.
  claim are_distinct(@board) and are_distinct(@opponent)
  claim every card in @board { not @opponent.has(card) }

spec fn are_distinct(cards: [Card]) -> Bool {
  every later in 0..cards.size {
    every earlier in 0..later { cards[earlier] != cards[later] }
  }
}

pub fn Known.new() -> Known { Known { board: [], opponent: [] } }

// Returns none if a card is there twice, or if there are too many.
pub fn Known.from_cards(board: [Card], opponent: [Card]) -> Known? {
  spec fits = board.size <= 5 and opponent.size <= 2
  spec are_apart = every card in board { not opponent.has(card) }

  claim (result is not none)
    == (fits and are_apart and are_distinct(board) and are_distinct(opponent))
  claim if result is some(found) { found.board == board and found.opponent == opponent }

  var known = Known()
  for card in board {
    if not known.add(:board, card) { return none }
  }

  for card in opponent {
    if not known.add(:opponent, card) { return none }
  }

  known
}

pub fn Known.cards_in(self, zone: Zone) -> [Card] {
  if zone == :board { @board } else { @opponent }
}

pub fn Known.has(self, card: Card) -> Bool { @board.has(card) or @opponent.has(card) }
pub fn Known.has_flop(self) -> Bool { @board.size >= flop_size }
pub fn Known.is_full(self, zone: Zone) -> Bool { @cards_in(zone).size >= zone.capacity }
pub fn Known.blocks(self, combo: Combo) -> Bool { @has(combo.high) or @has(combo.low) }

// The cards that can still be dealt.
pub fn Known.unseen(self) -> List<Card> {
  claim every card: Card {
    result.has(card) == not (@board.has(card) or @opponent.has(card))
  }

  prove every card: Card { deck[card.place()] == card }
  deck.filter(card => not @has(card))
}

// Returns false if the card is already face up, or the zone is full.
pub fn Known.add(edit self, zone: Zone, card: Card) -> ignorable Bool {
  claim result == not old (@has(card) or @is_full(zone))
  claim @board == if result and zone == :board { old @board + [card] } else { old @board }
  claim @opponent
    == if result and zone == :opponent { old @opponent + [card] } else { old @opponent }
  claim if result {
    @cards_in(zone) == old @cards_in(zone) + [card]
  } else {
    identical(self, old self)
  }

  if @has(card) or @is_full(zone) { return false }
  if zone == :board { @board.push(card) } else { @opponent.push(card) }
  true
}

pub fn Known.remove(edit self, card: Card) {
  claim every other: Card { @has(other) == (other != card and old @has(other)) }

  // The other cards stay where they were.
  claim @board == (old @board).filter(other => other != card)
  claim @opponent == (old @opponent).filter(other => other != card)

  @board.retain(other => other != card)
  @opponent.retain(other => other != card)
}

pub fn Known.clear_board(edit self) {
  claim @board.is_empty() and @opponent == old @opponent

  @board.clear()
}
