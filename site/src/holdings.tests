import ./cards { deck }
import ./helpers { known_of }

test "what's left is every two of the cards that aren't known" {
  (on_board, in_hand) = (each(0..6), each(0..3))
  board = deck[..on_board].map(card => some(card))
  known = Known.from_cards(board, deck[20..20 + in_hand]) else panic("those are distinct")
  left = 52 - on_board - in_hand
  expect find_holdings(known).size == left * (left - 1) / 2
}

test "ace-king on a king-high flop loses only to aces, two pair and sets" {
  found = find_holdings(known_of("Ks7d2c", opponent: "AhKh"))

  // There are 3 AA, 1 KK, 3 each of 77 and 22, 6 each of K7 and K2, and 9 of 72.
  expect found.count(holding => holding.standing == :ahead) == 31
  expect found.count(holding => holding.standing == :tied) == 3 * 2
  expect found.count(holding => holding.standing == :behind) == 1081 - 37
}

test "there's no standing without a flop and both of the opponent's cards" {
  known = each(known_of("Ks7d2c", opponent: "Ah"), known_of("Ks7d", opponent: "AhKh"))
  expect find_holdings(known).all(holding => holding.standing is none)
}
