// Sorts a combination under one best hand, in the finer terms that players use at the table.
import ./cards { Card, Rank, Suit, ace, deck }
import ./combos { Combo }
import ./poker { Category, Value, best_category, makes }

part proofs/hands

pub table Strength | label: Str {
  strong           | "Strong"
  medium           | "Medium"
  weak             | "Weak"
}

// From the best to the worst. `on_board` has whichever category the board makes by itself.
pub table Hand          | label: Str                 | category: Category? | usual_strength: Strength {
  straight_flush        | "Straight flush"           | :straight_flush     | :strong
  four_of_a_kind        | "Four of a kind"           | :four_of_a_kind     | :strong
  full_house            | "Full house"               | :full_house         | :strong
  flush                 | "Flush"                    | :flush              | :strong
  straight              | "Straight"                 | :straight           | :strong
  set                   | "Set"                      | :three_of_a_kind    | :strong
  trips                 | "Trips"                    | :three_of_a_kind    | :strong
  two_pair              | "Two pair"                 | :two_pair           | :strong
  overpair_and_board    | "Overpair + board pair"    | :two_pair           | :strong
  top_pair_and_board    | "Top pair + board pair"    | :two_pair           | :strong
  low_two_pair          | "Low two pair"             | :two_pair           | :medium
  second_pair_and_board | "Second pair + board pair" | :two_pair           | :medium
  low_pair_and_board    | "Low pair + board pair"    | :two_pair           | :weak
  pocket_pair           | "Pocket pair"              | :pair               | :medium
  overpair              | "Overpair"                 | :pair               | :strong
  top_pair              | "Top pair"                 | :pair               | :strong
  second_pair           | "Second pair"              | :pair               | :medium
  low_pair              | "Low pair"                 | :pair               | :weak
  on_board              | "Only the board's hand"    | none                | :weak
  ace_high              | "Ace high"                 | :high_card          | :weak
  miss                  | "Miss"                     | :high_card          | :weak
}

// What a player means by each name. The code below is proved against this.
spec fn deserved_name(combo: Combo, board: [Card], value: Value, shared: Value) -> Hand {
  (first, second) = (value.ranks.get(0) else 0, value.ranks.get(1) else 0)
  first_shared = board.count(card => card.rank == first)
  second_shared = board.count(card => card.rank == second)
  match value.category {
    :high_card => if combo.high.rank == ace or combo.low.rank == ace { :ace_high } else { :miss }
    :pair if first_shared == 2 => :on_board
    :pair if board.is_empty() => :pocket_pair
    :pair => by_height(first, board, :overpair, :top_pair, :second_pair, :low_pair)
    :two_pair if first_shared == 2 and second_shared == 2 => :on_board
    :two_pair if first_shared < 2 and second_shared < 2 => if loses_to_top_pair(first, board) {
      :low_two_pair
    } else {
      :two_pair
    }
    :two_pair => by_height(
      if first_shared < 2 { first } else { second },
      board,
      :overpair_and_board,
      :top_pair_and_board,
      :second_pair_and_board,
      :low_pair_and_board,
    )
    :three_of_a_kind if first_shared == 3 => :on_board
    :three_of_a_kind => if first_shared == 2 { :trips } else { :set }
    :four_of_a_kind => if first_shared >= 4 { :on_board } else { :four_of_a_kind }
    // The rest have no kickers.
    _ if value == shared => :on_board
    :straight => :straight
    :flush => :flush
    :full_house => :full_house
    :straight_flush => :straight_flush
  }
}

spec fn by_height(
  pair: Int,
  board: [Card],
  over: Hand,
  top: Hand,
  second: Hand,
  low: Hand,
) -> Hand {
  if every card in board { card.rank < pair } { return over }
  if every card in board { card.rank <= pair } { return top }
  if has_two_ranks_above(pair, board) { low } else { second }
}

// On a paired board, top pair is two pair as well.
spec fn loses_to_top_pair(higher_pair: Int, board: [Card]) -> Bool {
  makes(board, :pair) and any card in board { card.rank > higher_pair }
}

spec fn has_two_ranks_above(rank: Int, board: [Card]) -> Bool {
  any lower in board {
    any higher in board { rank < lower.rank < higher.rank }
  }
}

pub fn best_hand(combo: Combo, board: [Card]) -> Hand {
  claim (result.category else best_category(board)) == best_category(combo.and_board(board))
  claim if board.size <= 5 {
    result == deserved_name(combo, board, poker.value(combo.and_board(board)), poker.value(board))
  }

  value = poker.value(combo.and_board(board))
  shared = poker.value(board)
  proof values_are_outlined(combo, board, value, shared)
  name_hand(combo, board, value, shared)
}

// `shared` is the value of the board by itself.
fn name_hand(combo: Combo, board: [Card], value: Value, shared: Value) -> Hand {
  claim (result.category else shared.category) == value.category
  claim if are_outlined(combo, board, value, shared) {
    result == deserved_name(combo, board, value, shared)
  }

  if value.category != :high_card and differs_only_in_kickers(value, shared) { return :on_board }

  match value.category {
    :straight_flush => :straight_flush
    :four_of_a_kind => :four_of_a_kind
    :full_house => :full_house
    :flush => :flush
    :straight => :straight
    :three_of_a_kind => if combo.high.rank == combo.low.rank { :set } else { :trips }
    :two_pair => kind_of_two_pair(value.ranks[..2], board)
    :pair if board.is_empty() => :pocket_pair
    :pair => height_of_pair(value.ranks[0], board).alone
    :high_card => if combo.high.rank == ace { :ace_high } else { :miss }
  }
}

fn differs_only_in_kickers(a: Value, b: Value) -> Bool {
  size = match a.category {
    :flush => 5
    :two_pair | :full_house => 2
    else => 1
  }

  a.category == b.category and a.ranks[..size] == b.ranks[..size]
}

// Where a pair stands among the board's ranks.
table Height | alone: Hand  | with_board_pair: Hand {
  over       | :overpair    | :overpair_and_board
  top        | :top_pair    | :top_pair_and_board
  second     | :second_pair | :second_pair_and_board
  low        | :low_pair    | :low_pair_and_board
}

fn height_of_pair(rank: Rank, board: [Card]) -> Height {
  claim (result == :over) == every card in board { card.rank < rank }
  claim (result is :over | :top) == every card in board { card.rank <= rank }
  claim (result == :low) == has_two_ranks_above(rank, board)

  ranks = Set.of(board.map(card => card.rank))
  match ranks.count(other => other > rank) {
    0 => if ranks.has(rank) { :top } else { :over }
    1 => :second
    else => :low
  }
}

// Everyone shares a pair that's on the board, so two pair that includes it is judged by the other.
// Two pair that doesn't include it is low if it loses to top pair.
fn kind_of_two_pair(ranks: [Rank], board: [Card]) -> Hand {
  proved require ranks.size == 2
  spec is_first_own = board.count(card => card.rank == ranks[0]) < 2
  spec is_second_own = board.count(card => card.rank == ranks[1]) < 2
  claim result
    == if is_first_own == is_second_own {
      if loses_to_top_pair(ranks[0], board) { :low_two_pair } else { :two_pair }
    } else {
      by_height(
        if is_first_own { ranks[0] } else { ranks[1] },
        board,
        :overpair_and_board,
        :top_pair_and_board,
        :second_pair_and_board,
        :low_pair_and_board,
      )
    }

  match ranks.filter(rank => board.count(card => card.rank == rank) < 2) {
    [own] => height_of_pair(own, board).with_board_pair
    _ if is_paired(board) and board.any(card => card.rank > ranks[0]) => :low_two_pair
    else => :two_pair
  }
}

fn is_paired(board: [Card]) -> Bool {
  board.any(card => board.count(other => other.rank == card.rank) >= 2)
}

spec fn has_four_suited(board: [Card]) -> Bool {
  any suit: Suit { board.count(card => card.suit == suit) >= 4 }
}

spec fn has_four_to_run(board: [Card]) -> Bool {
  any card: Card { makes(board + [card], :straight) }
}

// The flush or the straight that someone can make on this board with a single card, if any.
pub fn one_card_threat(board: [Card]) -> Category? {
  claim result
    == if has_four_suited(board) {
      :flush
    } else if has_four_to_run(board) {
      :straight
    } else {
      none
    }

  prove every card: Card { deck[card.index()] == card }
  if Suit.all.any(suit => board.count(card => card.suit == suit) >= 4) { return :flush }
  if deck.any(card => completes_straight(card, board)) { return :straight }
  none
}

fn completes_straight(card: Card, board: [Card]) -> Bool {
  claim result == makes(board + [card], :straight)

  poker.straight_top(board + [card]) is not none
}

// The grades that README.md and the guide promise. This doesn't read Hand's table, so that a slip
// there is caught.
spec fn promised_strength(hand: Hand, category: Category, board: [Card]) -> Strength {
  is_below_straight = category is :high_card | :pair | :two_pair | :three_of_a_kind
  is_below_flush = is_below_straight or category == :straight
  drops =
    (is_below_flush and has_four_suited(board)) or (is_below_straight and has_four_to_run(board))
  match hand {
    :miss | :ace_high | :low_pair | :low_pair_and_board => :weak
    :on_board if is_below_straight => :weak
    :on_board | :second_pair | :second_pair_and_board | :low_two_pair | :pocket_pair => if drops {
      :weak
    } else {
      :medium
    }
    else => if drops { :medium } else { :strong }
  }
}

// A hand that loses to the board's one-card threat counts for a step less than usual.
pub fn Hand.strength(self, board: [Card]) -> Strength {
  claim result == promised_strength(self, @category else best_category(board), board)

  category = @category else best_category(board)

  // Such a board often splits the pot, so it's no weakness to play it.
  is_big_board = self == :on_board and category.is_above(:three_of_a_kind)
  usual: Strength = if is_big_board { :medium } else { @usual_strength }
  if one_card_threat(board) is some(threat) and threat.is_above(category) {
    return if usual == :strong { :medium } else { :weak }
  }

  usual
}

// A student mustn't be told that a big hand of their own is a bluff, whatever it's named.
pub proof fn big_hand_is_never_weak(combo: Combo, board: [Card]) {
  spec category = best_category(combo.and_board(board))

  claim if category.is_above(:two_pair) and category.is_above(best_category(board)) {
    best_hand(combo, board).strength(board) != :weak
  }
}

// Nor that a hand is worth something, if it pairs nothing and makes no straight or flush.
pub proof fn bluff_is_always_weak(combo: Combo, board: [Card]) {
  require board.size <= 5
  require combo.high.rank != combo.low.rank
  require every card in board { card.rank != combo.high.rank and card.rank != combo.low.rank }

  claim if best_hand(combo, board).strength(board) returns strength {
    strength == :weak or not Category.straight.is_above(best_category(combo.and_board(board)))
  }

  cards = combo.and_board(board)
  values_are_outlined(combo, board, poker.value(cards), poker.value(board))
  if Category.straight.is_above(best_category(cards)) {
    prove best_hand(combo, board) is :on_board | :ace_high | :miss
  }
}

// Nor that one hand is stronger than another, unless it would win their showdown.
pub proof fn grades_follow_the_showdown(ours: Combo, theirs: Combo, board: [Card]) {
  require 3 <= board.size <= 5 and Category.straight.is_above(best_category(board))

  spec our_value = poker.value(ours.and_board(board))
  spec their_value = poker.value(theirs.and_board(board))

  claim if best_hand(ours, board).strength(board) returns our_grade
      and best_hand(theirs, board).strength(board) returns their_grade {
    Int(our_grade) >= Int(their_grade) or our_value.beats(their_value)
  }

  shared = poker.value(board)
  values_are_outlined(ours, board, our_value, shared)

  // The same goes for their hand.
  values_are_outlined(theirs, board, their_value, shared)
  names_follow_values(ours, theirs, board, our_value, their_value, shared)
}
