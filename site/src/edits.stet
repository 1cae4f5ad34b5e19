// Every way to edit the open study.
//
// An edit may come while a stroke is held, as from a key or a second finger. One that paints or
// moves a card uses `session.change`, and shares that stroke's Undo step. One that changes the
// streets, or applies Text, uses `session.change_in_own_step`, so that Undo leaves the stroke.
import ./board_text { BoardDraft }
import ./cards { Card }
import ./chart { Chart, Paint }
import ./combos { Combo, all_combos }
import ./known { Known, Zone, flop_size }
import ./session
import ./street { Followed }

// The caller ends the step when the stroke is over.
pub fn extend_stroke(combos: [Combo], color: Paint) {
  index = session.street_index
  street = session.street
  if combos.any(combo => street.arrives(combo) and street.chart.paint_of(combo) != color) {
    session.extend_step(study => study.paint(index, combos, color))
  }
}

pub fn paint(combos: [Combo], color: Paint) {
  index = session.street_index
  session.change(study => study.paint(index, combos, color))
}

// This covers blocked combinations too, so that none shows up blank on another board.
pub fn fold_the_rest() {
  paint(all_combos().filter(combo => session.street.chart.paint_of(combo) == :blank), :fold)
}

pub fn add_card(zone: Zone, card: Card) { session.change(study => study.known.add(zone, card)) }
pub fn remove_card(card: Card) { session.change(study => study.known.remove(card)) }
pub fn clear_board() { session.change(study => study.known.clear_board()) }
pub fn deal() { session.change(study => deal_street(edit study.known)) }

// Fills the first of the flop, the turn and the river that lacks a card, or else deals a new flop.
fn deal_street(edit known: Known) {
  if known.is_full(:board) { known.clear_board() }
  street_end = max(flop_size, known.next_place(:board) + 1)
  while known.next_place(:board) < street_end {
    unseen = known.unseen()
    known.add(:board, unseen[Random.below(unseen.size)])
  }
}

// On the last street this opens the next one, and on another it changes what that one follows.
pub fn follow(followed: Followed) {
  index = session.street_index
  if index < session.study.last() {
    session.change_in_own_step(study => study.set_followed(index, followed))
  } else {
    session.change_in_own_step(study => study.follow(followed))
    session.open_street(session.study.last())
  }
}

pub fn drop_last_street() { session.change_in_own_step(study => study.drop_last()) }

// The chart may have changed since `before` was copied from it, and that work has to stay. If the
// board is refused, nothing changes.
pub fn apply_text(before: Chart, after: Chart, board: BoardDraft) {
  index = session.street_index
  session.change_in_own_step(study => {
    study.type_board(index, board)
    study.copy_changes(index, before, after)
  })
}
