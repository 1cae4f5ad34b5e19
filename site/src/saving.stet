// The student's own study in the browser's storage, and the example that stands in if it's damaged.
import storage
import ./examples { Example }
import ./study { Study }

// A save is `damaged` while the first example stands in for it, and `replaced` once this tab has
// made a change from there. Having no save at all is `fine`.
pub type SaveState = fine | damaged | replaced

pub helper own_study(on.outside_change) {
  // Whether the first step of this tab's history left a stand-in.
  var began_damaged = false

  live stand_in = Example.bare_calls.study()
  live slot = storage.slot("poker-range-study", @stand_in, on.outside_change: hear_other_tab())

  // Undo can go back to the stand-in. That saves it like any other step, so this marks it as one
  // that the student never chose.
  live mark = storage.slot("poker-range-stand-in", false)

  pub live study = @slot.value

  pub live state: SaveState = if (@slot.is_unreadable or @mark.value) and @study == @stand_in {
    :damaged
  } else if @began_damaged {
    :replaced
  } else {
    :fine
  }

  fn hear_other_tab() {
    @began_damaged = false
    on.outside_change()
  }

  pub fn write(study: Study, can_undo: Bool) {
    if @state == :damaged { @began_damaged = true }
    is_stand_in = @began_damaged and study == @stand_in and not can_undo
    if is_stand_in != @mark.value { @mark.set(is_stand_in) }
    @slot.set(study)
  }
}
