// The study that's open, which is the student's own or a visit to a link or an example. Other files
// can change it only by the functions here.
import router
import extra/undo { History }
import ./examples { Example }
import ./holdings { find_holdings }
import ./links { write_link }
import ./saving
import ./study { Study, Written }

live saved = saving.own_study(on.outside_change: follow_saved())
pub live save_state = @saved.state

pub var study = @saved.study

// The street that the page describes, and that's painted.
pub var street_index = @saved.study.last()

// Goes up whenever another street or study opens. A stroke or a draft that began before that
// has to stop, or it would land on the wrong chart.
pub var openings = 0

// The last step. That's behind `study` only in the middle of a stroke.
var settled = @saved.study
var history = History<Study>.new(max_steps: 200)

// A visit has a history of its own, and the student's waits here until the visit ends.
var own_history: History<Study>? = none

pub live is_visiting = @own_history is not none
pub live street = @study.street(@street_index)

// Every card on the table, and those of them that the open street knows.
pub live face_up = @study.known
pub live known = @street.known
pub live holdings = find_holdings(@known)
pub live can_undo = @history.can_undo()
pub live can_redo = @history.can_redo()

pub fn written() -> Written { @study.written() }

// Makes one step, for Undo, of all that has changed since the last.
pub fn end_step() {
  if @study == @settled { return }
  @history.record(@settled)
  settle(@study, @street_index)
}

// Makes a step of its own, even in the middle of a stroke.
fn take_step(next: Study, index: Int) {
  end_step()
  if next == @settled { return show(next, index) }
  @history.record(@settled)
  settle(next, index)
}

fn show(shown: Study, index: Int) {
  if index != @street_index or not @study.shares_street(index, shown) { @openings += 1 }
  (@study, @settled, @street_index) = (shown, shown, index)
}

fn switch_to(other: Study) {
  @openings += 1
  show(other, other.last())
}

// A visit is kept in the address alone. It replaces its entry there, so that one Back leaves it.
fn settle(step: Study, index: Int) {
  show(step, index)
  if @is_visiting { router.replace(address()) } else { save() }
}

fn save() {
  // Nothing that's done during a visit changes the saved study.
  proved require not @is_visiting

  @saved.write(@study, @history.can_undo())
}

// Where the open study can be visited. In a hole, the link's slashes and commas would be escaped.
pub fn address() -> Href {
  Href.on_this_site("/#{write_link(written())}") else panic("a link is always on this site")
}

// The student's history goes too, or Undo would erase another tab's work.
fn follow_saved() {
  if edit @own_history is some(waiting) {
    waiting.clear()
  } else {
    @history.clear()
    show(@saved.study, min(@street_index, @saved.study.last()))
  }
}

pub fn visit(other: Study) {
  if not @is_visiting { @own_history = @history }
  @history.clear()
  switch_to(other)
}

pub fn end_visit() {
  @history = @own_history.take() else return
  switch_to(@saved.study)
}

// It's a step even if the two are the same, or one Undo would go back past the former study.
pub fn keep_visit() {
  (visited, index) = (@study, @street_index)
  end_visit()
  @history.record(@settled)
  settle(visited, index)
}

pub fn step_back() {
  end_step()
  var step = copy @settled
  if @history.undo(edit step) { settle(step, step.changed_street(@study, @street_index)) }
}

pub fn step_forward() {
  end_step()
  var step = copy @settled
  if @history.redo(edit step) { settle(step, step.changed_street(@study, @street_index)) }
}

// During a visit, another example is just one more of its steps.
pub fn open_example(example: Example) {
  if @is_visiting {
    open(example.study())
  } else {
    visit(example.study())
    router.step(address())
  }
}

pub fn open(other: Study) {
  @openings += 1
  take_step(other, other.last())
}

// The study is the same, so this isn't a step for Undo.
pub fn open_street(index: Int) { take_step(@study, index) }

// Adds to the step that's under way, which the caller has to end.
pub fn extend_step(make_change: fn(edit Study)) { make_change(edit @study) }

// Makes one step of this change and whatever a held stroke has painted so far.
pub fn change(make_change: fn(edit Study)) {
  extend_step(make_change)
  end_step()
}

// Makes a step of this change alone, or does nothing if it fails. The open street stays open if
// it's still there.
pub fn change_in_own_step<E>(make_change: fn(edit Study) fails E) fails E {
  var next = copy @study
  make_change(edit next)
  take_step(next, min(@street_index, next.last()))
}
