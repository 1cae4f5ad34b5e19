// What Undo and Redo move through.
import extra/undo { History }
import ./study { Study }

// `latest` is the study as the last step left it. A visit has a `history` of its own, and the
// student's is `set_aside` until the visit ends.
pub type Steps {
  pub readonly latest: Study,
  history: History<Study>,
  set_aside: History<Study>? = none,
}

pub fn Steps.new(take own_study: Study) -> Steps {
  Steps { latest: own_study, history: History<Study>.new(max_steps: 200) }
}

pub fn Steps.is_visiting(self) -> Bool { @set_aside is not none }
pub fn Steps.can_undo(self) -> Bool { @history.can_undo() }
pub fn Steps.can_redo(self) -> Bool { @history.can_redo() }

pub fn Steps.add(edit self, take study: Study) { @history.record(replace(edit @latest, study)) }

// These return false if there's no step to move to.
pub fn Steps.undo(edit self) -> Bool { @history.undo(edit @latest) }
pub fn Steps.redo(edit self) -> Bool { @history.redo(edit @latest) }

pub fn Steps.begin_visit(edit self, take visited: Study) {
  if not @is_visiting() { @set_aside = @history }
  @history.clear()
  @latest = visited
}

pub fn Steps.end_visit(edit self, take own_study: Study) {
  @history = @set_aside.take() else return
  @latest = own_study
}

// Starts the student's history again from `own_study`, and leaves a visit's alone.
pub fn Steps.restart_own(edit self, take own_study: Study) {
  if edit @set_aside is some(own_history) {
    own_history.clear()
  } else {
    @history.clear()
    @latest = own_study
  }
}
