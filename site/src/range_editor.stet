// A dialog for typing or pasting the three ranges and the board, or copying them to another tool.
import widgets/dialog
import ./board_text { BoardDraft, UnknownCard }
import ./chart { Chart, Paint }
import ./chart_text { read_chart, write_chart }
import ./combos { all_combos }
import ./edits
import ./known { Misfit }
import ./notation { read_range }
import ./session
import ./study { Study }

pub view RangeEditor(on.close) {
  var chart_at_first = session.street.without_out(session.street.chart)
  var ranges = write_chart(@chart_at_first)
  var board = BoardDraft(session.known)
  live typed_chart = read_chart(@ranges)
  live left_out = @typed_chart.map(typed => count_left_out(typed)) else 0
  live board_room = session.study.board_room(session.street_index)
  live objection = objection_to(@board, session.study, session.street_index)

  fn apply() {
    typed = @typed_chart else return
    if @objection is not none { return }
    edits.apply_text(@chart_at_first, typed, @board)
    on.close()
  }

  <dialog.AlertDialog class="editor" aria-label="Ranges as text" on.close={on.close()}>
    <form on.submit={apply()}>
      <h2>
        "Ranges as text"
        if session.study.last() > 0 { ": {session.study.stage(session.street_index).name}" }
      </h2>
      <div class="fields">
        <p class="muted">
          "Write hands like "
          <code>"TT+, AQs+, A5s-A2s, KQ, 9h8h"</code>
          ". A + raises a pair or a kicker, so 86s+ is 86s and 87s. If the two ranks are adjacent, it "
          "raises both, so 76s+ is 76s, 87s and so on up to AKs. A hand that's in two boxes takes the "
          "upper one."
        </p>
        <RangeField paint={:raise} text={edit @ranges.raise}/>
        <RangeField paint={:call} text={edit @ranges.call}/>
        <RangeField paint={:fold} text={edit @ranges.fold}/>
        if @board_room > 0 {
          <BoardField room={@board_room} objection={@objection} text={edit @board.text}/>
        }
      </div>
      <footer>
        if @left_out > 0 {
          <small class="warning" role="status">
            "{@left_out.with_noun("combination", "combinations")} will be left out. "
            "Only what arrives is painted."
          </small>
        }
        <button type="button" on.click={on.close()}>"Cancel"</button>
        <button class="primary" disabled={@typed_chart is none or @objection is not none}>
          "Paint the chart"
        </button>
      </footer>
    </form>
  </dialog.AlertDialog>
}

fn count_left_out(typed: Chart) -> Int {
  all_combos().count(combo => typed.paint_of(combo) != :blank and not session.street.arrives(combo))
}

view RangeField(paint: Paint, edit text: Text) {
  live unknown = unknown_word(@text)

  <label class="paint-{paint.name}">
    <span><span class="swatch"></span>" {paint.label}"</span>
    <textarea
      aria-label="{paint.label} range"
      aria-invalid={@unknown is not none}
      spellcheck="false"
      value={edit @text}
    ></textarea>
    if @unknown is some(word) {
      <small class="danger" role="status">"“{word}” isn't a hand or a run of hands."</small>
    }
  </label>
}

fn unknown_word(text: Str) -> Text? {
  _ = read_range(text) catch e { return e.word }
  none
}

view BoardField(room: Int, objection: Text?, edit text: Text) {
  <label class="board">
    "Board"
    <small id="board-help">
      "Replaces this street's cards, up to {room}. Each is a rank and a suit, as in "
      <code>"[Kh 9h 4s]"</code>
      " or "
      <code>"kh,10d"</code>
      ". An " <code>"xx"</code> ", or stopping short, leaves a place empty."
    </small>
    <input
      aria-label="Board"
      aria-describedby="board-help"
      aria-invalid={objection is not none}
      autocapitalize="off"
      autocomplete="off"
      spellcheck="false"
      value={edit @text}
    />
    <small class="objection" class.danger={objection is not none} role="status">
      {objection else ""}
    </small>
  </label>
}

// Tries the board on a copy of the study, and says why it can't be used.
fn objection_to(board: BoardDraft, take study: Study, index: Int) -> Text? {
  study.type_board(index, board) catch e {
    return match e {
      UnknownCard(unknown) => "“{unknown.code}” isn't a card."
      Misfit(misfit) => misfit_reason(misfit)
    }
  }

  none
}

fn misfit_reason(misfit: Misfit) -> Text {
  match misfit {
    :too_many(room) => "This street has only {room} places."
    :twice(card) => "{card.code()} is there twice."
    :later(card) => "{card.code()} is on a later street."
    :opponents(card) => "{card.code()} is one of the opponent's cards."
  }
}
