import random
import ./combos { all_combos }
import ./helpers { cards_of, combo_of }

fn hands_on(board: Str, combos: Str) -> List<Hand> {
  combos.words().list().map(text => best_hand(combo_of(text), cards_of(board)))
}

fn strengths_on(board: Str, combos: Str) -> List<Strength> {
  hands_on(board, combos).map(hand => hand.strength(cards_of(board)))
}

test "a pair is named for its place among the board's ranks" {
  expect hands_on("7dKs3c", "AsAh Kh2h QsQh 7h2h")
    == [:overpair, :top_pair, :second_pair, :second_pair]
  expect hands_on("7dKs3c", "6s6h Ah3h 2s2h") == [:low_pair, :low_pair, :low_pair]
  expect hands_on("7dKs3c", "3s3h 7h3h AhQh QhJh") == [:set, :two_pair, :ace_high, :miss]
}

test "straights and flushes" {
  expect hands_on("3h4h5h", "Ah2h Kh2h As2s 7s6s AsKs")
    == [:straight_flush, :flush, :straight, :straight, :ace_high]
}

test "the board's own pair is nobody's credit" {
  expect hands_on("8s8dQc4h", "AhKh Ah8h 4s4d 8h8c")
    == [:on_board, :trips, :full_house, :four_of_a_kind]
  expect hands_on("8s8dQc4h", "KsKh Qh4d") == [:overpair_and_board, :top_pair_and_board]
  expect hands_on("8s8dQc4h", "9s9h As4s") == [:second_pair_and_board, :low_pair_and_board]
  expect hands_on("2s2dQc9h", "Qh9d") == [:two_pair]
}

test "a hand has to improve on the board by more than a kicker" {
  expect hands_on("KsKd5c5h", "3s3h AhQh 9s9h") == [:on_board, :on_board, :second_pair_and_board]
  expect hands_on("5s6d7c8h9s", "4s4h Th2h") == [:on_board, :straight]
  expect hands_on("KhJh9h7h4h", "3h2h 5h2s") == [:on_board, :flush]
  expect hands_on("9s9d9c5h5s", "4s4h 6s6h") == [:on_board, :full_house]
}

test "before the flop there are only pairs and high cards" {
  expect hands_on("", "2s2h As2h KsQs") == [:pocket_pair, :ace_high, :miss]
}

test "four to a flush or a straight makes lesser hands a step weaker" {
  expect strengths_on("Kh9h4h2s", "KsQs 9s8s 4s3s") == [:strong, :medium, :weak]
  expect strengths_on("Kh9h4h2h", "Ah3s KsQs 9s8s 4s3s") == [:strong, :medium, :weak, :weak]
  expect strengths_on("Ts9h7d6c", "8s2s TdTh 9s2s") == [:strong, :medium, :weak]
}

test "on a paired board, a hand is graded by what it adds" {
  expect strengths_on("9s9dKc", "9h9c KsKh Ah9h AsAh KsQs") == List.filled(5, Strength.strong)
  expect strengths_on("9s9dKc", "QsQh 8s8h AsQs") == [:medium, :weak, :weak]
  expect strengths_on("9h9dKh4h2h", "As9s QsQd As4s") == [:medium, :weak, :weak]
}

test "two pair that loses to top pair isn't strong" {
  // With the board's twos, Q3 has queens up and JJ has jacks up. Both beat nines and fives.
  expect strengths_on("2s2dQc9h5s", "Qh5d Qh3d JsJh 9d5d") == [:strong, :strong, :medium, :medium]
  expect strengths_on("2s3dQc9h5s", "9d5d") == [:strong]
}

test "a hand that's all on the board is weak, or medium from a straight up" {
  expect strengths_on(each("9s9d9c", "KsKd9c9h", "5h6h7h8h9s"), "3s2d") == [:weak]
  expect strengths_on(each("5s6d7c8h9s", "KhJh9h7h4h", "9s9d9c5h5s"), "3s2d") == [:medium]
}

test "a hand that nothing beats is never called weak" {
  var boards = ["AsKsQsJsTs", "AsKdQcJhTs", "7s7d7c7h2s", "AsAdAcKhKs"].map(text => cards_of(text))
  var rng = random.new(2), shuffled = copy deck
  for round in 0..30 {
    rng.shuffle(edit shuffled)
    boards.push(shuffled[..3 + round % 3])
  }

  for board in boards {
    possible = all_combos().filter(combo => not board.has(combo.high) and not board.has(combo.low))
    values = possible.map(combo => poker.value(combo.and_board(board)))
    best = values.max_by(value => (Int(value.category), value.ranks))
    for i, combo in possible {
      if values[i] == best { expect best_hand(combo, board).strength(board) != :weak }
    }
  }
}

// The proofs cover only calls that return, so this also shows that no odd board makes naming panic.
test "a hand beats every hand with a lower grade, on each shape of board" {
  board = cards_of(
    each(
      "Ks7d2c",
      "9s9dKc",
      "KsKd2c",
      "7s7d7c",
      "5h4h3h",
      "8s8dQc4h",
      "KsKd5c5h",
      "7s7d7cAh",
      "7s7d7c7h",
      "As2d3c4h",
      "Kh9h4h2h",
      "2s2dQc9h5s",
      "KsKd5c5hAs",
      "3s3d3cKh9s",
      "3s3d3cKhKs",
      "2h2dQh9h5h",
      "5s6d7c8h9s",
      "5h6h7h8h9s",
      "KhJh9h7h4h",
      "5h6h7h8h9h",
    )
  )
  possible = all_combos().filter(combo => not board.has(combo.high) and not board.has(combo.low))
  strengths = Hand.all.map(hand => hand.strength(board))
  var graded = Set<(Strength, Value)>()
  for combo in possible {
    graded.add((strengths[Int(best_hand(combo, board))], poker.value(combo.and_board(board))))
  }

  for (grade, value) in graded {
    expect graded.all(
      ((other_grade, other)) => Int(grade) >= Int(other_grade) or value.beats(other)
    )
  }
}
