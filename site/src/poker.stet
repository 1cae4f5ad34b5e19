// The ranking of poker hands. Each function takes up to seven cards, and looks at the best five.
import ./cards { Card, Rank, Suit, ace }

// From the worst to the best.
pub table Category | label: Str {
  high_card        | "high card"
  pair             | "pair"
  two_pair         | "two pair"
  three_of_a_kind  | "three of a kind"
  straight         | "straight"
  flush            | "flush"
  full_house       | "full house"
  four_of_a_kind   | "four of a kind"
  straight_flush   | "straight flush"
}

pub fn Category.is_above(self, other: Category) -> Bool { Int(self) > Int(other) }

// What the rules of poker ask of each category. The code below is proved against this.
pub spec fn makes(cards: [Card], category: Category) -> Bool {
  match category {
    :high_card => true
    :pair => any rank in 2..=ace { has_several(cards, rank, 2) }
    :two_pair => has_two_groups(cards, 2)
    :three_of_a_kind => any rank in 2..=ace { has_several(cards, rank, 3) }
    :straight => any top in 2..=ace { has_run(cards, top) }
    :flush => any suit: Suit { cards.count(card => card.suit == suit) >= 5 }
    :full_house => has_two_groups(cards, 3)
    :four_of_a_kind => any rank in 2..=ace { has_several(cards, rank, 4) }
    :straight_flush => any suit: Suit {
      any top in 2..=ace { has_run(cards.filter(card => card.suit == suit), top) }
    }
  }
}

spec fn has_several(cards: [Card], rank: Int, least: Int) -> Bool {
  cards.count(card => card.rank == rank) >= least
}

spec fn has_two_groups(cards: [Card], larger: Int) -> Bool {
  any first in 2..=ace {
    any second in 2..=ace {
      first != second and has_several(cards, first, larger) and has_several(cards, second, 2)
    }
  }
}

// An ace can also stand below the two.
pub spec fn has_run(cards: [Card], top: Int) -> Bool {
  has_several(cards, top, 1)
    and has_several(cards, top - 1, 1)
    and has_several(cards, top - 2, 1)
    and has_several(cards, top - 3, 1)
    and has_several(cards, if top == 5 { ace } else { top - 4 }, 1)
}

pub fn best_category(cards: [Card]) -> Category {
  claim makes(cards, result)
  claim every better: Category { Int(better) <= Int(result) or not makes(cards, better) }

  if Suit.all.any(suit => straight_top(of_suit(cards, suit)) is not none) { return :straight_flush }

  counts = count_ranks(cards)
  trips = highest_group(counts, 3)
  pair = highest_group(counts, 2)
  if highest_group(counts, 4) is not none { return :four_of_a_kind }
  if trips is some(rank) and highest_group(counts, 2, used: [rank]) is not none {
    return :full_house
  }

  if flush_suit(cards) is not none { return :flush }
  if straight_top(cards) is not none { return :straight }
  if trips is not none { return :three_of_a_kind }
  if pair is some(rank) and highest_group(counts, 2, used: [rank]) is not none { return :two_pair }
  if pair is not none { :pair } else { :high_card }
}

// The top card of the highest straight.
pub fn straight_top(cards: [Card]) -> Rank? {
  claim if result is some(top) { has_run(cards, top) }
  claim every top: Rank { top <= (result else 0) or not has_run(cards, top) }

  counts = count_ranks(cards)
  for top in reverse 5..=ace {
    bottom = if top == 5 { ace } else { top - 4 }
    if counts[bottom] > 0 and counts[top - 3..top + 1].all(count => count > 0) { return top }
  }

  none
}

fn flush_suit(cards: [Card]) -> Suit? {
  Suit.all.first_where(suit => cards.count(card => card.suit == suit) >= 5)
}

fn of_suit(cards: [Card], suit: Suit) -> List<Card> { cards.filter(card => card.suit == suit) }

// The number of cards of each rank, indexed by rank.
type RankCounts = [Int; ace + 1]

fn count_ranks(cards: [Card]) -> RankCounts {
  claim every rank in 0..=ace { result[rank] == cards.count(card => card.rank == rank) }

  var counts = [0; ace + 1]
  for card in cards { counts[card.rank] += 1 }

  counts
}

// The highest rank that has at least `size` cards, leaving out those that are `used`.
fn highest_group(counts: RankCounts, size: Int, used: [Rank] = []) -> Rank? {
  claim if result is some(rank) { counts[rank] >= size and not used.has(rank) }
  claim every rank: Rank {
    rank <= (result else 0) or counts[rank] < size or used.has(rank)
  }

  for rank in reverse 2..=ace {
    if counts[rank] >= size and not used.has(rank) { return rank }
  }

  none
}

// What a hand is worth at a showdown. `ranks` has those that settle a tie, the weightiest first, so
// jacks and fours with an ace are [11, 4, 14].
pub data Value { category: Category, ranks: List<Rank> }

pub fn Value.beats(self, other: Value) -> Bool {
  claim result
    == (Int(@category) > Int(other.category)
      or (@category == other.category and @ranks > other.ranks))

  if @category == other.category {
    @ranks > other.ranks
  } else {
    @category.is_above(other.category)
  }
}

// What the rules of poker say settles a tie within each category.
pub spec fn settles_ties(cards: [Card], category: Category, ranks: [Rank]) -> Bool {
  match category {
    :high_card => fills_groups(cards, [1, 1, 1, 1, 1], ranks)
    :pair => fills_groups(cards, [2, 1, 1, 1], ranks)
    :two_pair => fills_groups(cards, [2, 2, 1], ranks)
    :three_of_a_kind => fills_groups(cards, [3, 1, 1], ranks)
    :straight => is_best_run(cards, ranks)
    :flush => any suit: Suit {
      suited = cards.filter(card => card.suit == suit)
      suited.size >= 5 and fills_groups(suited, [1, 1, 1, 1, 1], ranks)
    }
    :full_house => fills_groups(cards, [3, 2], ranks)
    :four_of_a_kind => fills_groups(cards, [4, 1], ranks)
    :straight_flush => any suit: Suit {
      is_best_run(cards.filter(card => card.suit == suit), ranks)
    }
  }
}

// Each rank is the highest one left that has enough cards for its group. The list ends early only
// where there's no such rank.
spec fn fills_groups(cards: [Card], sizes: [Int], ranks: [Rank]) -> Bool {
  opaque

  ranks.size <= sizes.size
    and every i, rank in ranks {
      has_several(cards, rank, sizes[i]) and not ranks[..i].has(rank)
    }
    and every i in 0..min(ranks.size + 1, sizes.size) {
      every other: Rank {
        other <= (ranks.get(i) else 0)
          or ranks[..i].has(other)
          or not has_several(cards, other, sizes[i])
      }
    }
}

spec fn is_best_run(cards: [Card], ranks: [Rank]) -> Bool {
  ranks is [top]
    and has_run(cards, top)
    and every other: Rank { other <= top or not has_run(cards, other) }
}

pub fn value(cards: [Card]) -> Value {
  claim result.category == best_category(cards)
  claim if cards.size <= 7 { settles_ties(cards, result.category, result.ranks) }

  category = best_category(cards)
  ranks: List<Rank> = match category {
    :high_card => group_ranks(cards, [1, 1, 1, 1, 1])
    :pair => group_ranks(cards, [2, 1, 1, 1])
    :two_pair => group_ranks(cards, [2, 2, 1])
    :three_of_a_kind => group_ranks(cards, [3, 1, 1])
    :straight => straight_ranks(cards)
    :flush => group_ranks(flush_cards(cards), [1, 1, 1, 1, 1])
    :full_house => group_ranks(cards, [3, 2])
    :four_of_a_kind => group_ranks(cards, [4, 1])
    :straight_flush => straight_ranks(flush_cards(cards))
  }

  prove every suit: Suit {
    cards.filter(card => card.suit == suit).size == cards.count(card => card.suit == suit)
  }

  // A straight flush is in the suit of the flush.
  prove every suit: Suit {
    every top: Rank {
      if has_run(cards.filter(card => card.suit == suit), top) {
        cards.count(card => card.suit == suit) >= 5
      }
    }
  } by {
    run_takes_five_cards(cards.filter(card => card.suit == suit), top)
  }

  Value { category, ranks }
}

// Fills each group in turn with the highest rank that's left. With few cards, kickers may run out.
fn group_ranks(cards: [Card], sizes: [Int]) -> List<Rank> {
  claim fills_groups(cards, sizes, result)

  counts = count_ranks(cards)
  var ranks = List<Rank>()
  for size in sizes {
    ranks.push(highest_group(counts, size, used: ranks) else break)
  }

  ranks
}

proof fn run_takes_five_cards(cards: [Card], top: Int) {
  claim if has_run(cards, top) { cards.size >= 5 }
}

fn straight_ranks(cards: [Card]) -> List<Rank> {
  claim if makes(cards, :straight) { is_best_run(cards, result) }

  if straight_top(cards) is some(top) { [top] } else { [] }
}

fn flush_cards(cards: [Card]) -> List<Card> {
  // Seven cards have room for only one flush.
  claim every suit: Suit {
    if cards.size <= 7 and cards.count(card => card.suit == suit) >= 5 {
      result == cards.filter(card => card.suit == suit)
    }
  }

  if flush_suit(cards) is some(suit) { of_suit(cards, suit) } else { [] }
}
