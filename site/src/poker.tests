import random
import ./cards { deck }
import ./helpers { cards_of }

fn value_of(text: Str) -> Value { value(cards_of(text)) }

test "each hand beats the one before it" {
  hands = [
    "7s5d4c3h2h", "QsKdAc2h3h", "2s2d5c4h3h", "2s2dAc4h3h", "AsAdKcQhJh", "3s3d2c2hAh",
    "4s4d2c2h3h", "2s2d2c4h3h", "As2d3c4h5h", "6s2d3c4h5h", "AsKdQcJhTh", "7h5h4h3h2h",
    "AhKhQhJh9h", "2s2d2cAhAs", "3s3d3c2h2s", "2s2d2c2h3s", "Ah2h3h4h5h", "AhKhQhJhTh",
  ]
  for i in 1..hands.size { expect value_of(hands[i]).beats(value_of(hands[i - 1])) }
}

test "only the best five of seven cards count" {
  expect value_of("KsKd9c9h4s4d2c") == Value { category: :two_pair, ranks: [13, 9, 4] }
  expect value_of("4s4d4c9h9s9dAc") == Value { category: :full_house, ranks: [9, 4] }
  expect value_of("AsAdKcQh9s3d2c") == value_of("AsAdKcQh9s7d6c")
}

test "a straight beside a flush isn't a straight flush" {
  expect value_of("5h6h7h8h9sKh2c") == Value { category: :flush, ranks: [13, 8, 7, 6, 5] }
}

// Ranks exactly five cards the way that a person would, by sorting them into groups.
fn plain_value(five: [Card]) -> Value {
  all = five.map(card => card.rank)
  var ranks = List<Rank>()
  for rank in all.sorted_by(rank => (-all.count(other => other == rank), -rank)) {
    if not ranks.has(rank) { ranks.push(rank) }
  }

  is_flush = five.all(card => card.suit == five[0].suit)
  is_wheel = ranks == [14, 5, 4, 3, 2]
  if is_wheel or (ranks.size == 5 and ranks[0] - ranks[4] == 4) {
    top = ranks[Int(is_wheel)]
    return Value { category: if is_flush { :straight_flush } else { :straight }, ranks: [top] }
  }

  category: Category = match ranks.map(rank => all.count(other => other == rank)) {
    [4, 1] => :four_of_a_kind
    [3, 2] => :full_house
    [3, 1, 1] => :three_of_a_kind
    [2, 2, 1] => :two_pair
    [2, 1, 1, 1] => :pair
    else => if is_flush { :flush } else { :high_card }
  }

  Value { category, ranks }
}

fn plain_best(hand: [Card]) -> Value {
  var values = List<Value>()
  for i, first in hand {
    for second in hand[..i] {
      values.push(plain_value(hand.filter(card => card != first and card != second)))
    }
  }

  values.max_by(value => (Int(value.category), value.ranks)) else panic("there are no cards")
}

// The short decks make the rare categories common.
test "seven cards are worth as much as the best of their 21 fives" {
  decks = [
    deck,
    deck.filter(card => card.rank <= 5 or card.rank == ace),
    deck.filter(card => Int(card.suit) < 2 and (card.rank <= 8 or card.rank == ace)),
  ]
  var rng = random.new(1), seen = Set<Category>()
  for round in 0..1500 {
    var shuffled = copy decks[round % 3]
    rng.shuffle(edit shuffled)
    expect value(shuffled[..7]) == plain_best(shuffled[..7])
    seen.add(best_category(shuffled[..7]))
  }

  expect seen.size == 9
}
