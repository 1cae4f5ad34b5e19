// The study and the street that are open. The study is the student's own, or a visit to a link or
// an example. Other files can change it only by the functions here.
import router
import ./holdings { find_holdings }
import ./links { address_of }
import ./saving
import ./steps { Steps }
import ./study { Study }

live saved = saving.own_study(on.outside_change: follow_other_tab())

// This is ahead of the latest step only in the middle of a stroke.
pub var study = @saved.study

// The street that the page describes, and that's painted.
pub var street_index = @study.last()

// Goes up whenever another street or study opens.
pub var openings = 0

var steps = Steps(@study)

pub live street = @study.street(@street_index)

// Every card on the table, and those of them that the open street knows.
pub live face_up = @study.known
pub live known = @street.known
pub live holdings = find_holdings(@known)

pub live save_state = @saved.state
pub live is_visiting = @steps.is_visiting()
pub live can_undo = @steps.can_undo()
pub live can_redo = @steps.can_redo()

// These two change only what's on the screen. They make no step, and store nothing.
fn show_street(shown: Study, index: Int) {
  if index != @street_index or not @study.shares_street(index, shown) { @openings += 1 }
  (@study, @street_index) = (shown, index)
}

fn show_other_study(other: Study) {
  @openings += 1
  show_street(other, other.last())
}

// A visit is kept in the address alone. It replaces its entry there, so that one Back leaves it.
fn store_study() {
  if @is_visiting { router.replace(address_of(@study)) } else { save() }
}

fn save() {
  // Nothing that's done during a visit changes the saved study.
  proved require not @is_visiting

  @saved.write(@study, can_undo: @can_undo)
}

// Adds to the step that's under way, which the caller has to end.
pub fn extend_step(make_change: fn(edit Study)) { make_change(edit @study) }

// Makes one step, for Undo, of all that has changed since the last, and stores it.
pub fn end_step() {
  if @study == @steps.latest { return }
  @steps.add(@study)
  store_study()
}

// Makes one step of this change and whatever a held stroke has painted so far.
pub fn change(make_change: fn(edit Study)) {
  extend_step(make_change)
  end_step()
}

// Makes a step of this change alone, or does nothing if it fails. The open street stays open if
// it's still there.
pub fn change_in_own_step<E>(make_change: fn(edit Study) fails E) fails E {
  var next = copy @study
  make_change(edit next)
  end_step()
  show_street(next, min(@street_index, next.last()))
  end_step()
}

// This is a step of its own too, so Undo brings back the study that was open.
pub fn replace_study(other: Study) {
  end_step()
  show_other_study(other)
  end_step()
}

// It ends a held stroke's step, but isn't one itself.
pub fn open_street(index: Int) {
  end_step()
  show_street(@study, index)
}

pub fn undo() {
  end_step()
  if @steps.undo() { go_to_latest_step() }
}

pub fn redo() {
  end_step()
  if @steps.redo() { go_to_latest_step() }
}

fn go_to_latest_step() {
  show_street(@steps.latest, @steps.latest.changed_street(@study, @street_index))
  store_study()
}

pub fn begin_visit(other: Study) {
  @steps.begin_visit(other)
  show_other_study(other)
}

pub fn end_visit() {
  if not @is_visiting { return }
  @steps.end_visit(@saved.study)
  show_other_study(@saved.study)
}

// It's a step even if the two are the same, or one Undo would go back past the former study.
pub fn keep_visit() {
  (visited, index) = (@study, @street_index)
  end_visit()
  @steps.add(visited)
  show_street(visited, index)
  store_study()
}

// The student's history goes too, or Undo would erase the other tab's work.
fn follow_other_tab() {
  @steps.restart_own(@saved.study)
  if not @is_visiting {
    show_street(@saved.study, min(@street_index, @saved.study.last()))
  }
}
