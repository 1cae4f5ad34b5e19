// The study that's open. Other files can change it only by the functions here.
import router
import storage
import extra/undo { History }
import ./cards { Card }
import ./chart { Chart, Paint }
import ./combos { Combo, all_combos }
import ./examples { Example }
import ./holdings { find_holdings }
import ./known { Zone, flop_size }
import ./links { write_link }
import ./study { Study, Written }

live saved =
  storage.slot("poker-range-study", Example.bare_calls.study(), on.outside_change: follow_saved())

var study = @saved.value

// A study that came from a link and is unchanged isn't saved. Its step has the student's `own`,
// which is saved instead, even when it's Undo or Redo that comes back to the link.
type Step { study: Study, own: Study? = none }

// The last step. That's behind `study` only in the middle of a stroke.
var settled = Step { study: @saved.value }
var history = History<Step>.new(max_steps: 200)

live is_visiting = @settled.own is not none

// What Undo goes back to if the visit ends with no change.
var history_before_visit = @history

pub live chart = @study.chart
pub live known = @study.known
pub live holdings = find_holdings(@known)
pub live can_undo = @history.can_undo()
pub live can_redo = @history.can_redo()

pub fn written() -> Written { @study.written() }

// Makes one step, for Undo, of all that has changed since the last.
pub fn end_step() {
  if @study == @settled.study { return }
  @history.record(@settled)
  settle(Step { study: @study })
}

fn show(step: Step) { (@study, @settled) = (step.study, step) }

// The address follows, so that a reload shows the same study.
fn settle(step: Step) {
  if step.own is not none {
    // Leaving the link by Back is then the same as by one more Undo.
    var left = copy step
    @history_before_visit = @history
    @history_before_visit.undo(edit left)
    router.replace("/#{write_link(step.study.written())}")
  } else if @is_visiting {
    router.replace("/")
  }

  show(step)
  @saved.set(step.own else step.study)
}

// The history goes too, or Undo would erase another tab's work.
fn follow_saved() {
  @history.clear()
  @history_before_visit.clear()
  if @is_visiting {
    @history.record(Step { study: @saved.value })
    @settled.own = @saved.value
  } else {
    show(Step { study: @saved.value })
  }
}

pub fn visit(shared: Study) {
  // One link takes the place of another, so that a single Undo brings back the student's own.
  if not @is_visiting {
    @history_before_visit = @history
    @history.record(@settled)
  }

  show(Step { study: shared, own: @saved.value })
}

pub fn end_visit() {
  if not @is_visiting { return }
  @history = @history_before_visit
  show(Step { study: @saved.value })
}

pub fn step_back() {
  end_step()
  var step = copy @settled
  if @history.undo(edit step) { settle(step) }
}

pub fn step_forward() {
  end_step()
  var step = copy @settled
  if @history.redo(edit step) { settle(step) }
}

pub fn open(other: Study) {
  @study = other
  end_step()
}

// The chart may have changed since `before` was copied from it, and that work has to stay.
pub fn copy_changes(before: Chart, after: Chart) {
  @study.chart.copy_changes(before, after)
  end_step()
}

// The caller ends the step when the stroke is over.
pub fn extend_stroke(combos: [Combo], color: Paint) {
  if combos.any(combo => @chart.paint_of(combo) != color) { @study.chart.paint(combos, color) }
}

pub fn paint(combos: [Combo], color: Paint) {
  @study.chart.paint(combos, color)
  end_step()
}

// This covers blocked combinations too, so that none shows up blank on another board.
pub fn fold_the_rest() {
  paint(all_combos().filter(combo => @chart.paint_of(combo) == :blank), :fold)
}

pub fn add_card(zone: Zone, card: Card) {
  @study.known.add(zone, card)
  end_step()
}

pub fn remove_card(card: Card) {
  @study.known.remove(card)
  end_step()
}

pub fn clear_board() {
  @study.known.clear_board()
  end_step()
}

// Deals the rest of the flop, the turn or the river. After the river, it deals a new flop.
pub fn deal() {
  if @known.is_full(:board) { @study.known.clear_board() }
  for _ in 0..max(flop_size - @known.board.size, 1) {
    unseen = @known.unseen()
    @study.known.add(:board, unseen[Random.below(unseen.size)])
  }

  end_step()
}
