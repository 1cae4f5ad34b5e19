expect deck.first()?.code() == "2c" and deck.last()?.code() == "As"
expect Card { rank: 12, suit: :hearts }.name() == "queen of hearts"
expect read_cards("tHAd") == [Card { rank: 10, suit: :hearts }, Card { rank: ace, suit: :diamonds }]

test "text that isn't whole cards is refused" {
  expect read_cards(each("A", "AhK", "1h", "Ax", "Ah Kd", "A♥")) is none
}

test "cards read back as they were written" (cards: List<Card>) {
  expect read_cards(write_cards(cards)) == cards
}
