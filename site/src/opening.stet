// The ways that the student opens another study, and all that's reset when one opens. The tool in
// hand and the cell whose suits are shown never are.
import router
import ./examples { Example }
import ./felt
import ./grid
import ./links { address_of }
import ./session
import ./spotlight
import ./study { Study }

table Way      | unpins: Bool | picks_for_board: Bool {
  blank        | true         | true
  example      | true         | true
  link         | false        | true
  back_to_mine | false        | true
  keep_as_mine | false        | false
}

fn reset_choices(way: Way) {
  if way.unpins { spotlight.turn_off() }
  if way.picks_for_board { felt.pick_for_board() }
}

// A held stroke or a draft in Text would land on the wrong chart. So these two go whenever another
// street or study opens, even if that's by Undo or by another tab.
task drop_stroke {
  restart on session.openings

  grid.drop_stroke()
}

pub live text_draft_key = session.openings

pub fn open_blank() {
  reset_choices(:blank)
  session.replace_study(Study {})
}

// During a visit, another example is just one more of its steps.
pub fn open_example(example: Example) {
  reset_choices(:example)
  if session.is_visiting {
    session.replace_study(example.study())
  } else {
    session.begin_visit(example.study())
    router.step(address_of(session.study))
  }
}

pub fn open_link(shared: Study) {
  reset_choices(:link)
  session.begin_visit(shared)
}

// The browser's Back and a damaged link end a visit in this way too.
pub fn back_to_mine() {
  if not session.is_visiting { return }
  reset_choices(:back_to_mine)
  session.end_visit()
}

pub fn keep_as_mine() {
  reset_choices(:keep_as_mine)
  session.keep_visit()
}
