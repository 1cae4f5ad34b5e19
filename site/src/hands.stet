// Sorts a combination under one best hand, in the finer terms that players use at the table.
import ./cards { Card, Rank, Suit, ace, deck }
import ./combos { Combo }
import ./poker { Category, Value, best_category, makes }

pub table Strength | label: Str {
  strong           | "Strong"
  medium           | "Medium"
  weak             | "Weak"
}

// From the best to the worst. `on_board` has whichever category the board makes by itself.
pub table Hand          | label: Str                 | category: Category? | usual_strength: Strength {
  straight_flush        | "Straight flush"           | :straight_flush     | :strong
  four_of_a_kind        | "Four of a kind"           | :four_of_a_kind     | :strong
  full_house            | "Full house"               | :full_house         | :strong
  flush                 | "Flush"                    | :flush              | :strong
  straight              | "Straight"                 | :straight           | :strong
  set                   | "Set"                      | :three_of_a_kind    | :strong
  trips                 | "Trips"                    | :three_of_a_kind    | :strong
  two_pair              | "Two pair"                 | :two_pair           | :strong
  overpair_and_board    | "Overpair + board pair"    | :two_pair           | :strong
  top_pair_and_board    | "Top pair + board pair"    | :two_pair           | :strong
  second_pair_and_board | "Second pair + board pair" | :two_pair           | :medium
  low_pair_and_board    | "Low pair + board pair"    | :two_pair           | :weak
  pocket_pair           | "Pocket pair"              | :pair               | :medium
  overpair              | "Overpair"                 | :pair               | :strong
  top_pair              | "Top pair"                 | :pair               | :strong
  second_pair           | "Second pair"              | :pair               | :medium
  low_pair              | "Low pair"                 | :pair               | :weak
  on_board              | "Only the board's hand"    | none                | :weak
  ace_high              | "Ace high"                 | :high_card          | :weak
  miss                  | "Miss"                     | :high_card          | :weak
}

pub fn best_hand(combo: Combo, board: [Card]) -> Hand {
  claim (result.category else best_category(board)) == best_category(combo.and_board(board))

  value = poker.value(combo.and_board(board))
  if value.category != :high_card and differs_only_in_kickers(value, poker.value(board)) {
    return :on_board
  }

  match value.category {
    :straight_flush => :straight_flush
    :four_of_a_kind => :four_of_a_kind
    :full_house => :full_house
    :flush => :flush
    :straight => :straight
    :three_of_a_kind => if combo.high.rank == combo.low.rank { :set } else { :trips }
    :two_pair => kind_of_two_pair(value.ranks[..2], board)
    :pair if board.is_empty() => :pocket_pair
    :pair => height_of_pair(value.ranks[0], board).alone
    :high_card => if combo.high.rank == ace { :ace_high } else { :miss }
  }
}

fn differs_only_in_kickers(a: Value, b: Value) -> Bool {
  size = match a.category {
    :flush => 5
    :two_pair | :full_house => 2
    else => 1
  }

  a.category == b.category and a.ranks[..size] == b.ranks[..size]
}

// Where a pair stands among the board's ranks.
table Height | alone: Hand  | with_board_pair: Hand {
  over       | :overpair    | :overpair_and_board
  top        | :top_pair    | :top_pair_and_board
  second     | :second_pair | :second_pair_and_board
  low        | :low_pair    | :low_pair_and_board
}

fn height_of_pair(rank: Rank, board: [Card]) -> Height {
  ranks = Set.of(board.map(card => card.rank))
  match ranks.count(other => other > rank) {
    0 => if ranks.has(rank) { :top } else { :over }
    1 => :second
    else => :low
  }
}

// Everyone shares a pair that's on the board, so two pair that includes it is judged by the other.
fn kind_of_two_pair(ranks: [Rank], board: [Card]) -> Hand {
  match ranks.filter(rank => board.count(card => card.rank == rank) < 2) {
    [own] => height_of_pair(own, board).with_board_pair
    else => :two_pair
  }
}

spec fn has_four_suited(board: [Card]) -> Bool {
  any suit: Suit { board.count(card => card.suit == suit) >= 4 }
}

spec fn has_four_to_run(board: [Card]) -> Bool {
  any card: Card { makes(board + [card], :straight) }
}

// The flush or the straight that someone can make on this board with a single card, if any.
pub fn one_card_threat(board: [Card]) -> Category? {
  claim result
    == if has_four_suited(board) {
      :flush
    } else if has_four_to_run(board) {
      :straight
    } else {
      none
    }

  prove every card: Card { deck[card.place()] == card }
  prove every card: Card { deck.has(card) }
  if Suit.all.any(suit => board.count(card => card.suit == suit) >= 4) { return :flush }
  if deck.any(card => completes_straight(card, board)) { return :straight }
  none
}

fn completes_straight(card: Card, board: [Card]) -> Bool {
  claim result == makes(board + [card], :straight)

  poker.straight_top(board + [card]) is not none
}

// The grades that README.md and the guide promise. This doesn't read Hand's table, so that a slip
// there is caught.
spec fn promised_strength(hand: Hand, category: Category, board: [Card]) -> Strength {
  is_below_straight = category is :high_card | :pair | :two_pair | :three_of_a_kind
  is_below_flush = is_below_straight or category == :straight
  drops =
    (is_below_flush and has_four_suited(board)) or (is_below_straight and has_four_to_run(board))
  match hand {
    :miss | :ace_high | :low_pair | :low_pair_and_board => :weak
    :on_board if is_below_straight => :weak
    :on_board | :second_pair | :second_pair_and_board | :pocket_pair => if drops {
      :weak
    } else {
      :medium
    }
    else => if drops { :medium } else { :strong }
  }
}

// A hand that loses to the board's one-card threat counts for a step less than usual.
pub fn Hand.strength(self, board: [Card]) -> Strength {
  claim result == promised_strength(self, @category else best_category(board), board)

  category = @category else best_category(board)

  // Such a board often splits the pot, so it's no weakness to play it.
  is_big_board = self == :on_board and category.is_above(:three_of_a_kind)
  usual: Strength = if is_big_board { :medium } else { @usual_strength }
  if one_card_threat(board) is some(threat) and threat.is_above(category) {
    return if usual == :strong { :medium } else { :weak }
  }

  usual
}

// A student mustn't be told that a big hand of their own is a bluff, whatever it's named.
pub proof fn big_hand_is_never_weak(combo: Combo, board: [Card]) {
  spec category = best_category(combo.and_board(board))

  claim if category.is_above(:two_pair) and category.is_above(best_category(board)) {
    best_hand(combo, board).strength(board) != :weak
  }
}
