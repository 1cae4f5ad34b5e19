// The study that's open, which is the student's own or a visit to a link or an example. Other files
// can change it only by the functions here.
import router
import storage
import extra/undo { History }
import ./cards { Card }
import ./chart { Chart, Paint }
import ./combos { Combo, all_combos }
import ./examples { Example }
import ./holdings { find_holdings }
import ./known { Zone, flop_size }
import ./links { write_link }
import ./street { Street }
import ./study { Study, Written }

live saved =
  storage.slot("poker-range-study", Example.bare_calls.study(), on.outside_change: follow_saved())

var study = @saved.value

// The last step. That's behind `study` only in the middle of a stroke.
var settled = @saved.value
var history = History<Study>.new(max_steps: 200)

// A visit has a history of its own, and the student's waits here until the visit ends.
var own_history: History<Study>? = none

pub live is_visiting = @own_history is not none
pub live chart = @study.chart
pub live street = Street { chart: @chart, known: @known }
pub live known = @study.known
pub live holdings = find_holdings(@known)
pub live can_undo = @history.can_undo()
pub live can_redo = @history.can_redo()

pub fn written() -> Written { @study.written() }

// Makes one step, for Undo, of all that has changed since the last.
pub fn end_step() {
  if @study == @settled { return }
  @history.record(@settled)
  settle(@study)
}

fn show(shown: Study) { (@study, @settled) = (shown, shown) }

// A visit is kept in the address alone. It replaces its entry there, so that one Back leaves it.
fn settle(step: Study) {
  show(step)
  if @is_visiting { router.replace(address()) } else { save() }
}

fn save() {
  // Nothing that's done during a visit changes the saved study.
  proved require not @is_visiting

  @saved.set(@study)
}

// Where the open study can be visited. In a hole, the link's slashes and commas would be escaped.
pub fn address() -> Href {
  Href.on_this_site("/#{write_link(written())}") else panic("a link is always on this site")
}

// The student's history goes too, or Undo would erase another tab's work.
fn follow_saved() {
  if edit @own_history is some(waiting) {
    waiting.clear()
  } else {
    @history.clear()
    show(@saved.value)
  }
}

pub fn visit(other: Study) {
  if not @is_visiting { @own_history = @history }
  @history.clear()
  show(other)
}

pub fn end_visit() {
  @history = @own_history.take() else return
  show(@saved.value)
}

// It's a step even if the two are the same, or one Undo would go back past the former study.
pub fn keep_visit() {
  visited = @study
  end_visit()
  @history.record(@settled)
  settle(visited)
}

pub fn step_back() {
  end_step()
  var step = copy @settled
  if @history.undo(edit step) { settle(step) }
}

pub fn step_forward() {
  end_step()
  var step = copy @settled
  if @history.redo(edit step) { settle(step) }
}

// During a visit, another example is just one more of its steps.
pub fn open_example(example: Example) {
  if @is_visiting {
    open(example.study())
  } else {
    visit(example.study())
    router.step(address())
  }
}

pub fn open(other: Study) {
  @study = other
  end_step()
}

// The chart may have changed since `before` was copied from it, and that work has to stay.
pub fn copy_changes(before: Chart, after: Chart) {
  @study.chart.copy_changes(before, after)
  end_step()
}

// The caller ends the step when the stroke is over.
pub fn extend_stroke(combos: [Combo], color: Paint) {
  if combos.any(combo => @chart.paint_of(combo) != color) { @study.chart.paint(combos, color) }
}

pub fn paint(combos: [Combo], color: Paint) {
  @study.chart.paint(combos, color)
  end_step()
}

// This covers blocked combinations too, so that none shows up blank on another board.
pub fn fold_the_rest() {
  paint(all_combos().filter(combo => @chart.paint_of(combo) == :blank), :fold)
}

pub fn add_card(zone: Zone, card: Card) {
  @study.known.add(zone, card)
  end_step()
}

pub fn remove_card(card: Card) {
  @study.known.remove(card)
  end_step()
}

pub fn clear_board() {
  @study.known.clear_board()
  end_step()
}

// Fills the first of the flop, the turn and the river that lacks a card, or else deals a new flop.
pub fn deal() {
  if @known.is_full(:board) { @study.known.clear_board() }
  street_end = max(flop_size, @known.next_place(:board) + 1)
  while @known.next_place(:board) < street_end {
    unseen = @known.unseen()
    @study.known.add(:board, unseen[Random.below(unseen.size)])
  }

  end_step()
}
