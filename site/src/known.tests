import ./helpers { cards_of, combo_of, known_of, places_of }

test "a card can't be face up twice, and a zone can't overflow" {
  (board, opponent) = each(
    ("AsAs", ""),
    ("AsxxAs", ""),
    ("2cxx4c5c6c7c", ""),
    ("AsKd2c", "Kd"),
    ("2c3c4c5c6c7c", ""),
    ("", "2c3c4c"),
  )
  expect Known.from_cards(places_of(board), cards_of(opponent)) is none
}

test "a card in either zone blocks a combination until it's removed" {
  var known = known_of("AsKd2c", "7h")
  expect known.blocks(combo_of("As3d")) and known.blocks(combo_of("Qd7h"))
  expect not known.blocks(combo_of("Ad7s"))
  for card in cards_of("As7h") { known.remove(card) }
  expect known == known_of("xxKd2c")
}
