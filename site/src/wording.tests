import ./helpers { cards_of }

test "a hand that's all on the board is called by the board's category" {
  (board, name) = each(
    ("9s9dKc", "pair"),
    ("9s9dKcKh", "two pair"),
    ("9s9d9c", "three of a kind"),
    ("As2d3c4h5s", "straight"),
    ("KhJh9h7h4h", "flush"),
    ("9s9d9cKcKh", "full house"),
    ("9s9d9c9h", "four of a kind"),
    ("5h6h7h8h9h", "straight flush"),
  )
  expect hand_label(:on_board, cards_of(board)) == "Board's {name}"
}

test "a hand's short name leaves out the board's pair, and nothing else" {
  (hand, board) = (each(Hand.all), cards_of(each("", "9s9dKc")))
  expect short_hand_label(hand, board) == hand_label(hand, board).replace(" + board pair", "")
}
