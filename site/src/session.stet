// The study that's open. Other files can change it only by the functions here.
import ./cards { Card, deck }
import ./chart { Paint }
import ./combos { Combo }
import ./holdings { find_holdings }
import ./known { Zone, flop_size }
import ./study { Study }

var study = Study {}

pub live chart = @study.chart
pub live known = @study.known
pub live holdings = find_holdings(@known)

pub fn paint(combos: [Combo], color: Paint) { @study.chart.paint(combos, color) }

pub fn add_card(zone: Zone, card: Card) { @study.known.add(zone, card) }
pub fn remove_card(card: Card) { @study.known.remove(card) }
pub fn clear_board() { @study.known.clear_board() }

// Deals the rest of the flop, the turn or the river. After the river, it deals a new flop.
pub fn deal() {
  if @known.is_full(:board) { @study.known.clear_board() }
  for _ in 0..max(flop_size - @known.board.size, 1) {
    unseen = deck.filter(card => not @known.has(card))
    @study.known.add(:board, unseen[Random.below(unseen.size)])
  }
}
