import random
import ./cards { deck }
import ./helpers { cards_of, combo_of }

fn draws(combo: Str, board: Str) -> List<Draw> { find_draws(combo_of(combo), cards_of(board)) }

test "a flush draw needs a card of one's own" {
  expect draws("Ah2h", "Kh9h4s") == [:flush]
  expect draws("As2h", "Kh9h4h") == [:flush]
  expect draws("As2s", "Kh9h4h7h") == []
}

test "a backdoor flush draw needs two cards to come" {
  expect draws("As2s", "Kh9h4s") == [:backdoor_flush]
  expect draws("As2s", "Kh9h4s7d") == []
}

test "straight draws go by how many ranks complete them" {
  expect draws("8s7s", "9h6d2c") == [:open_ended]
  expect draws("9s7s", "Jh8d5c") == [:open_ended]
  expect draws("8s5s", "9h6d2c") == [:gutshot]
  expect draws("AsJs", "KhQd2c") == [:gutshot]
  expect draws("As2s", "3h4d9c") == [:gutshot]
  expect draws("As2s", "KhQd7c") == []
}

test "a straight that the board would give everyone isn't a draw" {
  expect draws("3s2s", "6h7d8c9h") == []
  expect draws("Js2s", "6h7d8c9h") == [:gutshot]
}

test "draws overlap with each other, and with made hands" {
  expect draws("QhJh", "Th9h2s") == [:flush_and_straight, :flush, :open_ended, :overcards]
  expect draws("Ah4h", "Kh9h4s") == [:flush]
  expect draws("QhJh", "Th9h8s") == [:flush]
}

test "nobody draws to a hand that's no better than their own" {
  expect draws("QhJh", "Th9h2h") == []
  expect draws("QdJd", "Th9c8s") == []
  expect draws("9h9s", "9d4h4s2h") == []
  expect draws("AdAc", "Th7h2s") == []
}

test "a draw that misses the turn is still a draw" {
  expect draws("Ah2h", "Kh9h4s7d") == [:flush]
  expect draws("8s7s", "9h6d2cKd") == [:open_ended]
  expect draws("8s5s", "9h6d2cKd") == [:gutshot]
  expect draws("QhJh", "Th9h2s3c") == [:flush_and_straight, :flush, :open_ended, :overcards]
}

test "overcards count whatever the board pairs, while the hand is below a straight" {
  expect draws("AsKd", each("7h7c2c", "7h7c7d", "7h7c2c2h", "7h7c7d2h")) == [:overcards]
  expect draws("AsKd", "7h7c7d7s") == []
}

test "both cards have to be above the board, and of different ranks" {
  expect draws(each("AsAd", "As7d", "As6d"), "7h7c2c") == []
}

test "there are no draws before the flop or on the river" {
  expect draws("QhJh", each("", "Th", "Th9h", "Th9h2s3c4d")) == []
}

test "on a flop, a hand is drawing exactly when some turn gives it a straight or a flush" {
  var rng = random.new(3), shuffled = copy deck
  for _ in 0..400 {
    rng.shuffle(edit shuffled)
    if best_category(shuffled[..5]).is_above(:three_of_a_kind) { continue }

    combo = Combo.from_cards(shuffled[0], shuffled[1]) else panic("the deck has a card twice")
    turns = shuffled[5..].map(turn => best_category(shuffled[..5] + [turn]))
    is_drawing = find_draws(combo, shuffled[2..5]).any(draw => draw.needs_one_card())
    expect is_drawing == turns.any(category => category is :straight | :flush | :straight_flush)
  }
}

test "on a turn, a hand is drawing exactly when some river gives it a straight or a flush of its own" {
  var rng = random.new(4), shuffled = copy deck
  for _ in 0..400 {
    rng.shuffle(edit shuffled)
    if best_category(shuffled[..6]).is_above(:three_of_a_kind) { continue }

    combo = Combo.from_cards(shuffled[0], shuffled[1]) else panic("the deck has a card twice")
    can_hit = shuffled[6..].any(river => {
      made = poker.value(shuffled[..6] + [river])
      made.category is :straight | :flush | :straight_flush
        and made.beats(poker.value(shuffled[2..6] + [river]))
    })

    expect find_draws(combo, shuffled[2..6]).any(draw => draw.needs_one_card()) == can_hit
  }
}
