// A dialog for typing or pasting the three ranges, or copying them to another tool.
import widgets/dialog
import ./chart { Chart, Paint }
import ./combos { all_combos }
import ./notation { read_range }
import ./session
import ./study { Study }

pub view RangeEditor(on.close) {
  var chart_at_first = session.street.without_out(session.street.chart)
  var draft = Study { chart: @chart_at_first }.written()
  live edited = @draft.study()
  live left_out = @edited.map(typed => count_left_out(typed.chart)) else 0

  fn apply() {
    study = @edited else return
    session.copy_changes(@chart_at_first, study.chart)
    on.close()
  }

  <dialog.AlertDialog aria-label="Ranges as text" on.close={on.close()}>
    <form on.submit={apply()}>
      <h2>
        "Ranges as text"
        if session.study.last() > 0 { ": {session.study.stage(session.street_index).name}" }
      </h2>
      <p class="muted">
        "Write hands like "
        <code>"TT+, AQs+, A5s-A2s, KQ, 9h8h"</code>
        ". A + raises a pair or a kicker, so 86s+ is 86s and 87s. If the two ranks are adjacent, it "
        "raises both, so 76s+ is 76s, 87s and so on up to AKs. A hand that's in two boxes takes the "
        "upper one."
      </p>
      <RangeField paint={:raise} text={edit @draft.raise}/>
      <RangeField paint={:call} text={edit @draft.call}/>
      <RangeField paint={:fold} text={edit @draft.fold}/>
      <footer>
        if @left_out > 0 {
          <small class="warning" role="status">
            "{@left_out.with_noun("combination", "combinations")} will be left out. "
            "Only what arrives is painted."
          </small>
        }
        <button type="button" on.click={on.close()}>"Cancel"</button>
        <button class="primary" disabled={@edited is none}>"Paint the chart"</button>
      </footer>
    </form>
  </dialog.AlertDialog>
}

fn count_left_out(typed: Chart) -> Int {
  all_combos().count(combo => typed.paint_of(combo) != :blank and not session.street.arrives(combo))
}

view RangeField(paint: Paint, edit text: Text) {
  live unknown = unknown_word(@text)

  <label class="paint-{paint.name}">
    <span><span class="swatch"></span>" {paint.label}"</span>
    <textarea
      aria-label="{paint.label} range"
      aria-invalid={@unknown is not none}
      spellcheck="false"
      value={edit @text}
    ></textarea>
    if @unknown is some(word) {
      <small class="danger" role="status">"“{word}” isn't a hand or a run of hands."</small>
    }
  </label>
}

fn unknown_word(text: Str) -> Text? {
  _ = read_range(text) catch e { return e.word }
  none
}
