// Compares the page with a plain model of the whole session, from the rules in README.md.
import json
import test_tabs { BrowserTab, css }
import ./cards { deck }
import ./chart { Paint }
import ./combos { Combo, all_cells }
import ./examples { Example }
import ./helpers { study_of }
import ./links { write_link }
import ./notation { read_range }
import ./page_helpers {
  board_size, damaged_save, deuces_save, is_a_visit, open_example, open_with_save, overwrite_save,
  painted_cells, save_key, saved_study, saved_text, says_unreadable,
}
import ./study { Study }

with test_tabs

type Timeline { now: Study, past: List<Study> = [], future: List<Study> = [] }

// An entry in the browser's history.
type Entry = own | visit(Study)

// `behind` is where Back leads, with the nearest entry last. If `began_unreadable`, then `own`
// begins with an example that the student never chose.
type Model {
  own: Timeline,
  visit: Timeline? = none,
  behind: List<Entry> = [],
  began_unreadable: Bool = false,
}

fn Model.is_unreadable(self) -> Bool { @began_unreadable and @own.past.is_empty() }

fn Timeline.add(edit self, next: Study) {
  @past.push(replace(edit @now, next))
  @future.clear()
}

fn Timeline.undo(edit self) {
  earlier = @past.pop() else return
  @future.push(replace(edit @now, earlier))
}

fn Timeline.redo(edit self) {
  later = @future.pop() else return
  @past.push(replace(edit @now, later))
}

fn Model.open(self) -> edit Timeline {
  if edit @visit is some(visit) { return visit }
  @own
}

fn Model.change(edit self, next: Study) {
  if next != @open().now { @open().add(next) }
}

// One's own study is always one Back from a visit, even from one that follows another.
fn Model.begin_visit(edit self, study: Study) {
  if @visit is some(left) { @behind.push(:visit(left.now)) }
  @behind.push(:own)
  @visit = Timeline { now: study }
}

// These runs stay on the last street, and only ever follow raises.
fn arrives(study: Study, combo: Combo) -> Bool {
  study.plans.all(plan => plan.chart.paint_of(combo) == :raise)
}

fn with_paint(take study: Study, range: Str, paint: Paint) -> Study {
  arriving = read_range(range).filter(combo => arrives(study, combo))
  study.chart.paint(arriving, paint)
  study
}

table Link | text: Str {
  aces     | "AA////"
  kings    | "KK////"
  // Some of the moves' cells arrive at its flop, where queens have paint but are out.
  streets  | "preflop/raises/KK,72o,52o,32o///KK-QQ////Khxx4s"
}

type Move =
  | open(Link)
  | example
  | paint
  | type_text
  | type_board
  | pick_card
  | follow
  | drop
  | new
  | undo
  | redo
  | reload
  | keep
  | back_to_mine
  | back
  | paint_in_another_tab
  | damage_and_reload

type Moves = List<Move> where it.size <= 7

// Each move has a cell and a card of its own, so that none repeats another.
fn make_move(tab: BrowserTab, edit model: Model, move: Move, number: Int) {
  (cell, card) = (all_cells[all_cells.size - 2 - number].name(), deck[number * 4])
  var shown = copy model.open().now
  match move {
    :open(link) => if tab.address() != "/#study={link.text}" {
      tab.visit("/#study={link.text}")
      model.begin_visit(study_of(link.text))
    }
    :example => {
      open_example(tab, Example.button)
      if model.visit is none { model.begin_visit(Example.button.study()) }
      model.change(Example.button.study())
    }
    :paint => {
      tab.press_in(cell, "enter")
      model.change(with_paint(shown, cell, :raise))
    }
    :type_text => {
      tab.click("Text")
      tab.type("Raise range", "{tab.value("Raise range")} {cell}")
      tab.click("Paint the chart")
      model.change(with_paint(shown, cell, :raise))
    }
    :type_board => {
      // These are diamonds, so they're never picked, and never block a whole cell.
      flop = [0, 1, 2].map(step => deck[(number + step) * 4 + 1])
      tab.click("Text")
      tab.type("Raise range", "{tab.value("Raise range")} {cell}")
      tab.type("Board", flop.map(dealt => dealt.code()).join(" "))
      tab.click("Paint the chart")
      shown.known.clear_board()
      for dealt in flop { shown.known.add(:board, dealt) }
      model.change(with_paint(shown, cell, :raise))
    }
    :pick_card => if not shown.known.is_full(:board) and not shown.known.has(card) {
      tab.click(card.name())
      shown.known.add(:board, card)
      model.change(shown)
    }
    :follow => if shown.can_follow() {
      tab.click("Follow raises")
      shown.follow(:raises)
      model.change(shown)
    }
    :drop => if not shown.plans.is_empty() {
      tab.click("Drop last street")
      shown.drop_last()
      model.change(shown)
    }
    :new => {
      tab.click("New")
      model.change(Study {})
    }
    :undo => {
      tab.press("ctrl+z")
      model.open().undo()
    }
    :redo => {
      tab.press("ctrl+shift+z")
      model.open().redo()
    }
    :reload => {
      tab.reload()
      model.began_unreadable = model.is_unreadable()
      model.own = Timeline { now: model.own.now }
      model.visit = model.visit.map(visit => Timeline { now: visit.now })
    }
    :keep => if model.visit.take() is some(visit) {
      tab.click("Keep as mine")
      model.own.add(visit.now)
    }
    :back_to_mine => if model.visit.take() is not none { tab.click("Back to mine") }
    :back => if model.behind.pop() is some(entry) {
      tab.back()
      model.visit = if entry is :visit(study) { Timeline { now: study } } else { none }
    }
    :paint_in_another_tab => {
      painted = with_paint(model.own.now, cell, :fold)
      if painted != model.own.now {
        (model.own, model.began_unreadable) = (Timeline { now: painted }, false)
      }

      if not model.is_unreadable() { overwrite_save(tab, json.encode(model.own.now)) }
    }
    :damage_and_reload => {
      overwrite_save(tab, damaged_save)
      (model.own, model.began_unreadable) = (Timeline { now: Example.bare_calls.study() }, true)
      make_move(tab, edit model, :reload, number)
    }
  }
}

fn cells_of(study: Study) -> Text {
  painted = all_cells.filter(cell => {
    cell.combos().any(combo => {
      is_blocked = study.known.has(combo.high) or study.known.has(combo.low)
      arrives(study, combo) and study.chart.paint_of(combo) != :blank and not is_blocked
    })
  })

  painted.map(cell => cell.name()).join(" ")
}

// It starts at a link, in a tab that has shown nothing before.
fn check_moves(moves: [Move]) {
  tab = open_with_save(deuces_save, "/#study=AA////")
  var model = Model { own: Timeline { now: saved_study(tab) } }
  model.begin_visit(with_paint(Study {}, "AA", :raise))

  for number, move in moves {
    make_move(tab, edit model, move, number)

    // Undoing Keep as mine may change only an earlier street, and so show that one.
    if move is :undo | :redo { tab.press_in(css("[role=tab][aria-selected=true]"), "end") }
    if model.began_unreadable {
      expect saved_text(tab) == damaged_save
        or tab.stored(:local, "{save_key}.unread") == damaged_save
    }

    if not (model.is_unreadable() and saved_text(tab) == damaged_save) {
      expect saved_study(tab) == model.own.now
    }

    (open, is_visiting) = (model.open(), model.visit is not none)
    expect says_unreadable(tab) == (model.is_unreadable() and not is_visiting)
    expect painted_cells(tab) == cells_of(open.now)
    expect board_size(tab) == open.now.known.board().size
    expect tab.count(css("[role=tab][aria-selected=false]")) == open.now.plans.size
    expect tab.attribute(css("[role=tab]:last-child"), "aria-selected") == "true"
    expect tab.address() == if is_visiting { "/#{write_link(open.now.written())}" } else { "/" }
    expect is_a_visit(tab) == is_visiting
    expect tab.is_disabled("Undo") == open.past.is_empty()
    expect tab.is_disabled("Redo") == open.future.is_empty()
  }
}

test "only Keep as mine saves a visit, whatever the student does" (moves: Moves) {
  set_time_limit(120s)
  check_moves(moves)
}

// Generated runs are short, and seldom come upon these.
test "Undo after Keep as mine saves the former study, whatever came before" {
  set_time_limit(120s)
  before: List<Move> = each(
    [:paint, :type_text, :paint_in_another_tab, :undo],
    [:back, :paint, :example, :new, :example, :pick_card],
    [:back, :follow, :open(:streets), :paint, :reload],
    [:type_board, :follow, :pick_card, :type_board, :undo],
    // The visit is the same as one's own study.
    [:back, :paint, :new, :open(:kings), :new],
  )

  check_moves(before + [:keep, :undo, :undo, :redo, :redo])
}

test "an example never stands in for the save without a word, however it's come back to" {
  set_time_limit(120s)
  way: List<Move> = each(
    [:back, :example, :back_to_mine],
    [:keep, :undo, :redo, :undo, :reload],
    [:back, :paint, :undo, :reload, :new, :reload],
    [:back, :paint, :example, :back, :undo, :redo],
    [:back, :paint, :damage_and_reload, :paint_in_another_tab],
  )

  start: List<Move> = [:damage_and_reload]
  check_moves(start + way)
}

test "Undo outlasts another tab's stroke on a hand that's out, which changes nothing" {
  set_time_limit(120s)
  check_moves([:follow, :keep, :paint_in_another_tab, :undo])
}

test "Back outside a visit stays in one's own study, or returns to an earlier visit" {
  set_time_limit(120s)
  leave: Move = each(:back, :keep, :back_to_mine)
  meanwhile: Move = each(:paint, :reload)
  check_moves([:paint, :open(:kings), leave, meanwhile, :back, :back, :undo, :back, :undo])
}
