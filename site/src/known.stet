// The cards that are face up: the shared ones, and the two that the range is up against.
import ./cards { Card, deck }
import ./combos { Combo }

pub const flop_size = 3

pub table Zone | label: Str | capacity: Int {
  board        | "Board"    | 5
  opponent     | "Opponent" | 2
}

// `places` are the board's: three for the flop, and then the turn and the river.
pub type Known { pub readonly places: List<Card?>, pub readonly opponent: List<Card> }
  claim @places.size == 5 and @opponent.size <= 2
  // No card is face up twice.
  claim are_distinct_places(@places) and are_distinct(@opponent)
  claim every card in @opponent { not @places.has(card) }

spec fn are_distinct(cards: [Card]) -> Bool {
  every later in 0..cards.size {
    every earlier in 0..later { cards[earlier] != cards[later] }
  }
}

spec fn are_distinct_places(places: [Card?]) -> Bool {
  every later in 0..places.size {
    every earlier in 0..later { places[later] is none or places[earlier] != places[later] }
  }
}

pub fn Known.new() -> Known {
  Known { places: [none, none, none, none, none], opponent: [] }
}

// Returns none if a card is there twice, or if there are too many.
pub fn Known.from_cards(board: [Card?], opponent: [Card]) -> Known? {
  spec fits = board.size <= 5 and opponent.size <= 2
  spec are_apart = every card in opponent { not board.has(card) }

  claim (result is not none)
    == (fits and are_apart and are_distinct_places(board) and are_distinct(opponent))
  claim if result is some(found) {
    found.opponent == opponent and every place, card in found.places {
      card == if place < board.size { board[place] } else { none }
    }
  }

  if board.size > Zone.board.capacity { return none }
  var known = Known()
  for place, given in board {
    card = given else continue
    if known.has(card) { return none }
    known.places[place] = card
  }

  for card in opponent {
    if not known.add(:opponent, card) { return none }
  }

  known
}

// The board's cards that are face up.
pub fn Known.board(self) -> List<Card> {
  claim every card: Card { result.has(card) == @places.has(card) }
  claim result.size == @places.count(card => card is not none)

  @places.filter_map(card => card)
}

// What's known if the board ends after that many places.
pub fn Known.up_to(self, size: Size) -> Known {
  claim result.opponent == @opponent
  claim every place, card in result.places {
    card == if place < size { @places[place] } else { none }
  }

  places = List.filled_by(@places.size, place => if place < size { @places[place] } else { none })
  Known { places, opponent: @opponent }
}

pub fn Known.card_at(self, zone: Zone, place: Int) -> Card? {
  if zone == :board { @places[place] } else { @opponent.get(place) }
}

// The zone's first empty place, or its capacity if it's full.
pub fn Known.next_place(self, zone: Zone) -> Int {
  claim if zone == :board {
    0 <= result <= 5
      and (result == 5 or @places[result] is none)
      and every place in 0..result { @places[place] is not none }
  }

  if zone == :opponent { return @opponent.size }
  @places.find(none) else zone.capacity
}

// How many of the board's places there are up to its last card, with any gaps.
pub fn Known.reach(self) -> Int {
  claim 0 <= result <= 5 and (result == 0 or @places[result - 1] is not none)
  claim every place in result..5 { @places[place] is none }

  if @places.find_last_where(card => card is not none) is some(last) { last + 1 } else { 0 }
}

// The board's places up to its last card.
pub fn Known.dealt_places(self) -> [Card?] { @places[..@reach()] }

pub fn Known.has(self, card: Card) -> Bool { @places.has(card) or @opponent.has(card) }
pub fn Known.has_flop(self) -> Bool { @board().size >= flop_size }
pub fn Known.is_full(self, zone: Zone) -> Bool { @next_place(zone) == zone.capacity }
pub fn Known.blocks(self, combo: Combo) -> Bool { @has(combo.high) or @has(combo.low) }

// The cards that can still be dealt.
pub fn Known.unseen(self) -> List<Card> {
  claim every card: Card {
    result.has(card) == not (@places.has(card) or @opponent.has(card))
  }

  prove every card: Card { deck[card.index()] == card }
  deck.filter(card => not @has(card))
}

// Returns false if the card is already face up, or the zone is full.
pub fn Known.add(edit self, zone: Zone, card: Card) -> ignorable Bool {
  claim result == not old (@has(card) or @is_full(zone))
  claim every place in 0..5 {
    is_filled = result and zone == :board and place == old @next_place(:board)
    @places[place] == if is_filled { some(card) } else { (old @places)[place] }
  }

  claim @opponent
    == if result and zone == :opponent { old @opponent + [card] } else { old @opponent }
  claim result or identical(self, old self)

  if @has(card) or @is_full(zone) { return false }
  if zone == :board { @places[@next_place(zone)] = card } else { @opponent.push(card) }
  true
}

pub fn Known.remove(edit self, card: Card) {
  claim every other: Card { @has(other) == (other != card and old @has(other)) }

  // The other cards stay where they were, so the turn never slides into the flop.
  claim every place, was in old @places {
    @places[place] == if was == card { none } else { was }
  }

  claim @opponent == (old @opponent).filter(other => other != card)

  if @places.find(card) is some(place) { @places[place] = none }
  @opponent.retain(other => other != card)
}

pub fn Known.clear_board(edit self) {
  claim @board().is_empty() and @opponent == old @opponent

  @places.fill(none)
}

// Why a board can't take the place of the one that's there.
pub type Misfit = too_many(room: Int) | twice(Card) | later(Card) | opponents(Card)

// Replaces the cards in the board's first `room` places, and empties those that `board` doesn't
// reach.
pub fn Known.replace_board(edit self, room: Size, board: [Card?]) {
  require room <= Zone.board.capacity

  spec are_free = every given in board {
    if given is some(card) {
      not (old @opponent).has(card) and not (old @places)[room..].has(card)
    }
  }

  claim succeeds == (board.size <= room and are_distinct_places(board) and are_free)
  claim succeeds or identical(self, old self)
  claim @opponent == old @opponent
  claim if succeeds {
    every place, card in @places {
      card
        == if place < board.size {
          board[place]
        } else if place < room {
          none
        } else {
          (old @places)[place]
        }
    }
  }

  if board.size > room { fail Misfit.too_many(room) }
  for place, given in board {
    card = given else continue
    if board[..place].has(card) { fail Misfit.twice(card) }
    if @places[room..].has(card) { fail Misfit.later(card) }
    if @opponent.has(card) { fail Misfit.opponents(card) }
  }

  for place in 0..room {
    @places[place] = if place < board.size { board[place] } else { none }
  }
}
