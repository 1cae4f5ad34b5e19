// The study that's open, which is the student's own or a visit to a link or an example. Other files
// can change it only by the functions here.
import router
import extra/undo { History }
import ./board_text { BoardDraft }
import ./cards { Card }
import ./chart { Chart, Paint }
import ./combos { Combo, all_combos }
import ./examples { Example }
import ./holdings { find_holdings }
import ./known { Zone, flop_size }
import ./links { write_link }
import ./saving
import ./street { Followed }
import ./study { Study, Written }

live saved = saving.own_study(on.outside_change: follow_saved())
pub live save_state = @saved.state

pub var study = @saved.study

// The street that the page describes, and that's painted.
pub var street_index = @saved.study.last()

// Goes up whenever another street or study opens. A stroke or a draft that began before that
// has to stop, or it would land on the wrong chart.
pub var openings = 0

// The last step. That's behind `study` only in the middle of a stroke.
var settled = @saved.study
var history = History<Study>.new(max_steps: 200)

// A visit has a history of its own, and the student's waits here until the visit ends.
var own_history: History<Study>? = none

pub live is_visiting = @own_history is not none
pub live street = @study.street(@street_index)

// Every card on the table, and those of them that the open street knows.
pub live face_up = @study.known
pub live known = @street.known
pub live holdings = find_holdings(@known)
pub live can_undo = @history.can_undo()
pub live can_redo = @history.can_redo()

pub fn written() -> Written { @study.written() }

// Makes one step, for Undo, of all that has changed since the last.
pub fn end_step() {
  if @study == @settled { return }
  @history.record(@settled)
  settle(@study, @street_index)
}

// Makes a step of its own, even in the middle of a stroke.
fn take_step(next: Study, index: Int) {
  end_step()
  if next == @settled { return show(next, index) }
  @history.record(@settled)
  settle(next, index)
}

fn show(shown: Study, index: Int) {
  if index != @street_index or not @study.shares_street(index, shown) { @openings += 1 }
  (@study, @settled, @street_index) = (shown, shown, index)
}

fn switch_to(other: Study) {
  @openings += 1
  show(other, other.last())
}

// A visit is kept in the address alone. It replaces its entry there, so that one Back leaves it.
fn settle(step: Study, index: Int) {
  show(step, index)
  if @is_visiting { router.replace(address()) } else { save() }
}

fn save() {
  // Nothing that's done during a visit changes the saved study.
  proved require not @is_visiting

  @saved.write(@study, @history.can_undo())
}

// Where the open study can be visited. In a hole, the link's slashes and commas would be escaped.
pub fn address() -> Href {
  Href.on_this_site("/#{write_link(written())}") else panic("a link is always on this site")
}

// The student's history goes too, or Undo would erase another tab's work.
fn follow_saved() {
  if edit @own_history is some(waiting) {
    waiting.clear()
  } else {
    @history.clear()
    show(@saved.study, min(@street_index, @saved.study.last()))
  }
}

pub fn visit(other: Study) {
  if not @is_visiting { @own_history = @history }
  @history.clear()
  switch_to(other)
}

pub fn end_visit() {
  @history = @own_history.take() else return
  switch_to(@saved.study)
}

// It's a step even if the two are the same, or one Undo would go back past the former study.
pub fn keep_visit() {
  (visited, index) = (@study, @street_index)
  end_visit()
  @history.record(@settled)
  settle(visited, index)
}

pub fn step_back() {
  end_step()
  var step = copy @settled
  if @history.undo(edit step) { settle(step, step.changed_street(@study, @street_index)) }
}

pub fn step_forward() {
  end_step()
  var step = copy @settled
  if @history.redo(edit step) { settle(step, step.changed_street(@study, @street_index)) }
}

// During a visit, another example is just one more of its steps.
pub fn open_example(example: Example) {
  if @is_visiting {
    open(example.study())
  } else {
    visit(example.study())
    router.step(address())
  }
}

pub fn open(other: Study) {
  @openings += 1
  take_step(other, other.last())
}

// The study is the same, so this isn't a step for Undo.
pub fn open_street(index: Int) { take_step(@study, index) }

// On the last street this opens the next one, and on another it changes what that one follows.
pub fn follow(followed: Followed) {
  var next = copy @study
  if @street_index < next.last() {
    next.set_followed(@street_index, followed)
    take_step(next, @street_index)
  } else {
    next.follow(followed)
    take_step(next, next.last())
  }
}

pub fn drop_last_street() {
  var next = copy @study
  next.drop_last()
  take_step(next, min(@street_index, next.last()))
}

// The chart may have changed since `before` was copied from it, and that work has to stay. If the
// board is refused, nothing changes.
pub fn apply_text(before: Chart, after: Chart, board: BoardDraft) {
  var next = copy @study
  next.type_board(@street_index, board)
  next.copy_changes(@street_index, before, after)
  take_step(next, @street_index)
}

// The caller ends the step when the stroke is over.
pub fn extend_stroke(combos: [Combo], color: Paint) {
  if combos.any(combo => @street.arrives(combo) and @street.chart.paint_of(combo) != color) {
    @study.paint(@street_index, combos, color)
  }
}

pub fn paint(combos: [Combo], color: Paint) {
  @study.paint(@street_index, combos, color)
  end_step()
}

// This covers blocked combinations too, so that none shows up blank on another board.
pub fn fold_the_rest() {
  paint(all_combos().filter(combo => @street.chart.paint_of(combo) == :blank), :fold)
}

pub fn add_card(zone: Zone, card: Card) {
  @study.known.add(zone, card)
  end_step()
}

pub fn remove_card(card: Card) {
  @study.known.remove(card)
  end_step()
}

pub fn clear_board() {
  @study.known.clear_board()
  end_step()
}

// Fills the first of the flop, the turn and the river that lacks a card, or else deals a new flop.
pub fn deal() {
  if @face_up.is_full(:board) { @study.known.clear_board() }
  street_end = max(flop_size, @face_up.next_place(:board) + 1)
  while @face_up.next_place(:board) < street_end {
    unseen = @face_up.unseen()
    @study.known.add(:board, unseen[Random.below(unseen.size)])
  }

  end_step()
}
