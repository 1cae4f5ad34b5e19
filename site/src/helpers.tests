import ./board_text { read_saved_board }
import ./cards { Card, read_cards }
import ./chart { Chart }
import ./combos { Combo }
import ./known { Known }
import ./links { read_link }
import ./notation { read_range }
import ./study { Study }

pub fn cards_of(text: Str) -> List<Card> { read_cards(text) else panic("those aren't cards") }

pub fn places_of(text: Str) -> List<Card?> {
  read_saved_board(text) else panic("that isn't a board")
}

pub fn combo_of(text: Str) -> Combo {
  [a, b] = cards_of(text) else panic("those aren't two cards")
  Combo.from_cards(a, b) else panic("that's one card twice")
}

pub fn known_of(board: Str, opponent: Str = "") -> Known {
  Known.from_cards(places_of(board), cards_of(opponent)) else panic("those cards can't be dealt")
}

pub fn chart_of(raise: Str, call: Str = "", fold: Str = "") -> Chart {
  var chart = Chart()
  chart.paint(read_range(raise), :raise)
  chart.paint(read_range(call), :call)
  chart.paint(read_range(fold), :fold)
  chart
}

pub fn study_of(link: Str) -> Study { read_link("study={link}") else panic("that isn't a link") }
