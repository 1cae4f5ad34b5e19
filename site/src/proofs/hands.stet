part of hands

// All that the proofs about names need to know of a hand's value and the board's.
spec fn are_outlined(combo: Combo, board: [Card], value: Value, shared: Value) -> Bool {
  is_outlined_by([combo.high, combo.low] + board, value)
    and is_outlined_by(board, shared)
    and Int(shared.category) <= Int(value.category)
}

proof fn values_are_outlined(combo: Combo, board: [Card], value: Value, shared: Value) {
  require value == poker.value(combo.and_board(board)) and shared == poker.value(board)
  claim if board.size <= 5 { are_outlined(combo, board, value, shared) }

  if board.size <= 5 {
    value_outlines(combo.and_board(board), value)

    // The same goes for the board by itself.
    value_outlines(board, shared)
    more_cards_keep([combo.high, combo.low], board, shared.category)
  }
}

// What a value says of how many cards each rank has, which is all that naming a hand needs.
spec fn is_outlined_by(cards: [Card], found: Value) -> Bool {
  (first, second) = (found.ranks.get(0) else 0, found.ranks.get(1) else 0)
  match found.category {
    :high_card => every rank: Rank { copies(cards, rank) < 2 }
    :pair => found.ranks.size >= 1
      and copies(cards, first) == 2
      and every rank: Rank { rank == first or copies(cards, rank) < 2 }
    :two_pair => found.ranks.size >= 2
      and first > second
      and copies(cards, first) == 2
      and copies(cards, second) == 2
      and every rank: Rank {
        copies(cards, rank) < 3 and (rank == first or rank <= second or copies(cards, rank) < 2)
      }
    :three_of_a_kind => found.ranks.size >= 1
      and copies(cards, first) == 3
      and every rank: Rank { rank == first or copies(cards, rank) < 2 }
    :four_of_a_kind => found.ranks.size >= 1
      and copies(cards, first) >= 4
      and every rank: Rank { rank == first or copies(cards, rank) < 4 }
    :straight => found.ranks.size <= 1 and every rank: Rank { copies(cards, rank) < 4 }
    :flush => found.ranks.size <= 5 and every rank: Rank { copies(cards, rank) < 4 }
    :full_house => found.ranks.size <= 2 and every rank: Rank { copies(cards, rank) < 4 }
    :straight_flush => found.ranks.size <= 1
  }
}

spec fn copies(cards: [Card], rank: Int) -> Int { cards.count(card => card.rank == rank) }

proof fn value_outlines(cards: [Card], found: Value) {
  require cards.size <= 7
  require found.category == best_category(cards)
    and poker.settles_ties(cards, found.category, found.ranks)
  claim is_outlined_by(cards, found)

  // The cards make no better category, which limits how many of a rank there can be.
  prove makes(cards, found.category)
  prove Int(found.category) >= Int(Category.pair) or not makes(cards, :pair)
  prove Int(found.category) >= Int(Category.two_pair) or not makes(cards, :two_pair)
  prove Int(found.category) >= Int(Category.three_of_a_kind) or not makes(cards, :three_of_a_kind)
  prove Int(found.category) >= Int(Category.full_house) or not makes(cards, :full_house)
  prove Int(found.category) >= Int(Category.four_of_a_kind) or not makes(cards, :four_of_a_kind)
  prove every a: Rank {
    every b: Rank { a == b or copies(cards, a) + copies(cards, b) <= cards.size }
  }

  prove if found.category == :high_card { is_outlined_by(cards, found) }
  prove if found.category == :pair { is_outlined_by(cards, found) }
  prove if found.category == :two_pair { is_outlined_by(cards, found) }
  prove if found.category == :three_of_a_kind { is_outlined_by(cards, found) }
  prove if found.category == :four_of_a_kind { is_outlined_by(cards, found) }
}

// More cards never spoil a hand.
proof fn more_cards_keep(more: [Card], cards: [Card], category: Category) {
  claim if makes(cards, category) { makes(more + cards, category) } by {
    // Taking the categories one at a time keeps this proof quick.
    cases category
  }
}

spec fn deserved_grade(combo: Combo, board: [Card], value: Value, shared: Value) -> Strength {
  promised_strength(deserved_name(combo, board, value, shared), value.category, board)
}

// A hand whose name has the higher grade has the higher value.
proof fn names_follow_values(
  ours: Combo,
  theirs: Combo,
  board: [Card],
  our_value: Value,
  their_value: Value,
  shared: Value,
) {
  require 3 <= board.size <= 5 and Category.straight.is_above(shared.category)
  require are_outlined(ours, board, our_value, shared)
  require are_outlined(theirs, board, their_value, shared)

  spec is_stronger = Int(deserved_grade(ours, board, our_value, shared))
    < Int(deserved_grade(theirs, board, their_value, shared))

  claim if is_stronger { our_value.beats(their_value) }

  own_two_pair_is_high(ours, board, our_value, shared)

  // Within a category, only pairs and two pairs differ in grade, and they go by their own pair.
  prove if is_stronger { Int(our_value.category) >= Int(their_value.category) }
  prove if is_stronger and our_value.category == their_value.category {
    our_value.category is :pair | :two_pair
  }

  prove if is_stronger and our_value.category == :pair and their_value.category == :pair {
    our_value.ranks[0] > their_value.ranks[0]
  }

  prove if is_stronger and our_value.category == :two_pair and their_value.category == :two_pair {
    our_value.ranks[0] >= their_value.ranks[0]
  }
}

// A board that has a pair and a card of each of the player's pairs has room for only one more card.
proof fn own_two_pair_is_high(combo: Combo, board: [Card], value: Value, shared: Value) {
  require board.size <= 5 and are_outlined(combo, board, value, shared)

  spec first = value.ranks.get(0) else 0
  spec second = value.ranks.get(1) else 0
  spec is_own =
    value.category == :two_pair and copies(board, first) < 2 and copies(board, second) < 2

  claim if is_own and shared.category != :high_card {
    shared.category == :pair and shared.ranks[0] < second and not has_two_ranks_above(first, board)
  }

  if is_own and shared.category != :high_card {
    prove copies(board, first) == 1 and copies(board, second) == 1
    prove shared.category == :pair
    paired = shared.ranks[0]
    prove copies(board, paired)
        + copies(board, second)
        + copies(board, first)
        + board.count(card => card.rank > first)
      <= board.size
  }
}
