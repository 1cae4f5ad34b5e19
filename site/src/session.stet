// The study that's open. Other files can change it only by the functions here.
import router
import storage
import extra/undo { History }
import ./cards { Card }
import ./chart { Chart, Paint }
import ./combos { Combo, all_combos }
import ./examples { Example }
import ./holdings { find_holdings }
import ./known { Zone, flop_size }
import ./study { Study, Written }

live saved =
  storage.slot("poker-range-study", Example.bare_calls.study(), on.outside_change: follow_saved())

var study = @saved.value

// The study as the last step left it. That's behind `study` only in the middle of a stroke.
var settled = @saved.value
var history = History<Study>.new(max_steps: 200)

// Whether the study came from a link and is unchanged. Such a study isn't saved.
var is_visiting = false

// What Undo goes back to if the visit ends with no change.
var history_before_visit = @history

pub live chart = @study.chart
pub live known = @study.known
pub live holdings = find_holdings(@known)
pub live can_undo = @history.can_undo()
pub live can_redo = @history.can_redo()

pub fn written() -> Written { @study.written() }

// Makes one step, for Undo, of all that has changed since the last.
pub fn end_step() {
  if @study == @settled { return }
  @history.record(@settled)
  settle()
}

fn settle() {
  @settled = @study
  @saved.set(@study)
  if @is_visiting {
    @is_visiting = false

    // A reload would otherwise open the link again, and hide the change.
    router.replace("/")
  }
}

// The history goes too, or Undo would erase another tab's work.
fn follow_saved() {
  @history.clear()
  @history_before_visit.clear()
  if @is_visiting {
    @history.record(@saved.value)
  } else {
    (@study, @settled) = (@saved.value, @saved.value)
  }
}

pub fn visit(shared: Study) {
  // An earlier link's study isn't a step, or Undo would save it over the student's own.
  if not @is_visiting {
    @history_before_visit = @history
    @history.record(@settled)
  }

  (@study, @settled, @is_visiting) = (shared, shared, true)
}

pub fn end_visit() {
  if not @is_visiting { return }
  @history = @history_before_visit
  (@study, @settled, @is_visiting) = (@saved.value, @saved.value, false)
}

pub fn step_back() {
  end_step()
  if @history.undo(edit @study) { settle() }
}

pub fn step_forward() {
  end_step()
  if @history.redo(edit @study) { settle() }
}

pub fn open(other: Study) {
  @study = other
  end_step()
}

pub fn replace_chart(other: Chart) { open(Study { ..@study, chart: other }) }

// The caller ends the step when the stroke is over.
pub fn extend_stroke(combos: [Combo], color: Paint) {
  if combos.any(combo => @chart.paint_of(combo) != color) { @study.chart.paint(combos, color) }
}

pub fn paint(combos: [Combo], color: Paint) {
  @study.chart.paint(combos, color)
  end_step()
}

// This covers blocked combinations too, so that none shows up blank on another board.
pub fn fold_the_rest() {
  paint(all_combos().filter(combo => @chart.paint_of(combo) == :blank), :fold)
}

pub fn add_card(zone: Zone, card: Card) {
  @study.known.add(zone, card)
  end_step()
}

pub fn remove_card(card: Card) {
  @study.known.remove(card)
  end_step()
}

pub fn clear_board() {
  @study.known.clear_board()
  end_step()
}

// Deals the rest of the flop, the turn or the river. After the river, it deals a new flop.
pub fn deal() {
  if @known.is_full(:board) { @study.known.clear_board() }
  for _ in 0..max(flop_size - @known.board.size, 1) {
    unseen = @known.unseen()
    @study.known.add(:board, unseen[Random.below(unseen.size)])
  }

  end_step()
}
