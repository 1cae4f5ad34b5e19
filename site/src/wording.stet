// The words and figures that several parts of the page share.
import ./cards { Card }
import ./hands { Hand }
import ./poker { best_category }
import ./totals { Group }

pub fn hand_label(hand: Hand, board: [Card]) -> Text {
  match hand {
    :on_board => "Board's {best_category(board).label}"
    :miss if board.is_empty() => "King high or less"
    else => hand.label
  }
}

// For where there's no room to name the board's pair, which everyone has anyway.
pub fn short_hand_label(hand: Hand, board: [Card]) -> Text {
  hand_label(without_board_pair(hand), board)
}

table without_board_pair(hand: Hand) -> Hand {
  :overpair_and_board    => :overpair
  :top_pair_and_board    => :top_pair
  :second_pair_and_board => :second_pair
  :low_pair_and_board    => :low_pair
  else                   => hand
}

pub fn group_label(group: Group, board: [Card]) -> Text {
  match group {
    :everything => "All hands"
    :hand(hand) => hand_label(hand, board)
    :strength(strength) => strength.label
    :draw(draw) => draw.label
    :standing(standing) => standing.label
    :weak_with_draw => "Weak, drawing"
    :weak_without_draw => "Weak, no draw"
  }
}

// To follow a count that leaves them out, or takes them in.
pub fn out_note(out: Int) -> Text {
  if out == 0 { "" } else { ", {out.with_commas()} out" }
}

// It's rounded to a whole number, but says 0% or 100% only when that's exact.
pub fn percent(part: Int, whole: Int) -> Text {
  if part == 0 { return "0%" }
  if part == whole { return "100%" }
  match (part * 200 + whole) / (whole * 2) {
    0 => "<1%"
    100 => ">99%"
    rounded => "{rounded}%"
  }
}

expect [percent(0, 0), percent(1, 3), percent(2, 3), percent(3, 3)] == ["0%", "33%", "67%", "100%"]
expect [percent(1, 1000), percent(999, 1000)] == ["<1%", ">99%"]
