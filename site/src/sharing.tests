import json
import test_tabs { BrowserTab, becomes_true, css, open_blank_tab, open_tab }
import ./cards { deck }
import ./chart { Paint }
import ./combos { Combo, all_cells }
import ./examples { Example }
import ./helpers { study_of }
import ./notation { read_range }
import ./page_helpers { board_size, damaged_save, deuces_save, open_example, open_street, open_with_save, overwrite_save, paint_cells, painted_cells, painted_counts, pick_cards, save_key, saved_text, shown_street, three_streets }
import ./study { Study, Written }

with test_tabs

fn saved_study(tab: BrowserTab) -> Study {
  json.try_decode<Study>(saved_text(tab) else "") else panic("no study is saved")
}

fn is_a_visit(tab: BrowserTab) -> Bool {
  parts = ["This isn't your saved study.", "Keep as mine", "Back to mine"]
  shown = parts.count(part => tab.is_visible(part))
  if 0 < shown < parts.size { panic("only part of the notice shows") }
  shown > 0
}

test "dealing a card in a link's study leaves one's own saved" {
  tab = open_with_save(deuces_save, "/#study=AA////Kh9h4s")
  tab.click("Deal turn")
  expect saved_text(tab) == deuces_save
}

test "choosing an example leaves one's own study saved" {
  tab = open_with_save(deuces_save)
  open_example(tab, Example.button)
  expect saved_text(tab) == deuces_save
}

test "a visit outlasts a reload, and Keep as mine saves it until it's undone" {
  set_time_limit(120s)
  tab = open_with_save(deuces_save, "/#study=AA////Kh9h4s")
  paint_cells(tab, "Call", "KK")
  pick_cards(tab, "2c")
  tab.reload()
  expect painted_counts(tab) == ["6", "3", "0"] and is_a_visit(tab)
  expect tab.texts(css(".zone .face")) == ["K ♥", "9 ♥", "4 ♠", "2 ♣"]
  other = open_tab("/")
  expect saved_text(tab) == deuces_save and painted_cells(other) == "22"
  tab.click("Share")
  expect (tab.copied() else "").ends_with("/#study=AA/KK///Kh9h4s2c")

  tab.click("Keep as mine")
  expect saved_study(tab).written() == Written { raise: "AA", call: "KK", board: "Kh9h4s2c" }
  expect tab.address() == "/" and not is_a_visit(tab) and painted_cells(other) == "AA KK"
  tab.click("Undo")
  expect saved_study(tab).written() == Written { raise: "22" } and painted_cells(tab) == "22"
}

test "New stays with a visit to an example, and Back to mine ends it" {
  set_time_limit(120s)
  tab = open_with_save(deuces_save)
  open_example(tab, Example.button)
  tab.click("Deal flop")
  tab.click("New")
  expect painted_cells(tab) == "" and is_a_visit(tab) and saved_text(tab) == deuces_save
  tab.click("Back to mine")
  expect painted_counts(tab) == ["6", "0", "0"] and tab.count(css(".zone .face")) == 0
  expect tab.address() == "/" and not is_a_visit(tab)
}

test "one Back ends a visit, and shows what another tab painted meanwhile" {
  set_time_limit(120s)
  is_new_tab = each(true, false)
  tab = open_with_save(deuces_save, if is_new_tab { "/#study=AA////" } else { "/" })
  if not is_new_tab { tab.visit("/#study=AA////") }
  paint_cells(tab, "Raise", "KK QQ JJ")
  paint_cells(open_tab("/"), "Fold", "33")
  expect painted_cells(tab) == "AA KK QQ JJ"
  tab.back()
  expect painted_cells(tab) == "33 22" and painted_counts(tab) == ["6", "0", "6"]
  expect saved_study(tab).written() == Written { raise: "22", fold: "33" } and not is_a_visit(tab)
}

test "Keep as mine stays on the open street, and one's own study comes back on its last" {
  set_time_limit(120s)
  tab = open_with_save(deuces_save, "/#study={three_streets}")
  open_street(tab, "Flop")
  tab.click("Keep as mine")
  expect shown_street(tab) == "Flop" and saved_study(tab) == study_of(three_streets)
  open_example(tab, Example.whole_hand)
  open_street(tab, "Preflop")
  if each(true, false) { tab.back() } else { tab.click("Back to mine") }
  expect shown_street(tab) == "Turn"
}

test "reloading a visit adds nothing to the browser's history" {
  set_time_limit(120s)
  tab = open_with_save(deuces_save, "/?earlier")
  tab.visit("/#study=AA////")
  tab.reload()
  tab.back()
  expect tab.address() == "/" and painted_cells(tab) == "22"
  tab.back()
  expect tab.address() == "/?earlier"
}

test "Back to mine doesn't lead back to a damaged link" {
  tab = open_with_save(deuces_save, "/#study=K")
  open_example(tab, Example.button)
  tab.click("Back to mine")
  expect tab.address() == "/" and painted_cells(tab) == "22"
}

test "a change during a visit leaves the focus, and the zone that's being picked for" {
  tab = open_with_save(deuces_save, "/#study=AA////")
  tab.click("Pick opponent card 1")
  pick_cards(tab, "AsKs")
  expect tab.address() == "/#study=AA///AsKs/" and tab.is_focused("king of spades")
}

test "a visit's notice covers nothing, and leaves the whole chart in the window" {
  set_time_limit(120s)
  tab = open_tab("/#study=AA////Kh9h4s")

  // This has every street, with the widest figures.
  everything = "22+,A2+,K2+,Q2+,J2+,T2+,92+,82+,72+,62+,52+,42+,32"
  plans = ["preflop", "flop", "turn"].map(stage => "{stage}/raises/{everything}///").join("")
  if each(false, true) { tab.visit("/#study={plans}////Kh9h4sAh2c") }
  for (width, height) in [
    (1920, 950), (1366, 650), (1280, 720), (900, 600), (390, 660), (360, 560),
  ] {
    tab.resize(width, height)
    (notice, chart) = (tab.bounding_box(css(".visit")), tab.bounding_box(css(".chart")))
    for box in [notice, chart] { expect box.y >= 0.0 and box.y + box.height <= F64(height) }
    for box in tab.bounding_boxes(css(".page > header, .streets, .easel, .findings")) {
      expect not notice.overlaps(box)
    }

    expect not tab.overflows_horizontally(css("html, .visit, [role=tab], .follow"))
  }
}

fn says_unreadable(tab: BrowserTab) -> Bool {
  tab.is_visible("Your saved study couldn't be read. This is an example.")
}

test "the page says so when an example stands in for a save, and keeps the damaged text" {
  set_time_limit(120s)
  is_by_link = each(false, true)
  tab = open_with_save(damaged_save, if is_by_link { "/#study=AA////" } else { "/" })
  if is_by_link { tab.click("Back to mine") }
  expect painted_counts(tab) == ["98", "145", "81"] and says_unreadable(tab)
  pick_cards(tab, "2c")
  tab.reload()
  expect tab.is_visible("Take back the 2 of clubs") and not says_unreadable(tab)
  expect tab.stored(:local, "{save_key}.unread") == damaged_save
}

test "someone with no save isn't told that it couldn't be read" {
  tab = open_tab("/")
  expect painted_counts(tab) == ["98", "145", "81"] and not says_unreadable(tab)
}

test "a tab that's open when the save is damaged goes on showing the study, and doesn't say otherwise" {
  tab = open_with_save(deuces_save)
  overwrite_save(tab, damaged_save)
  expect painted_cells(tab) == "22" and not says_unreadable(tab)
}

test "another tab says so too, when Undo goes back to the example" {
  set_time_limit(120s)
  (first, second) = (open_with_save(damaged_save), open_tab("/"))
  for tab in [first, second] {
    pick_cards(tab, "2c")
    expect not says_unreadable(first) and not says_unreadable(second)
    tab.click("Undo")
    for either in [first, second] {
      expect says_unreadable(either) and painted_counts(either) == ["98", "145", "81"]
    }
  }
}

test "a change makes the example one's own, unless the browser couldn't save it" {
  set_time_limit(120s)
  tab = open_with_save(damaged_save)
  is_full = each(false, true)
  tab.set_storage_full(is_full)
  pick_cards(tab, "2c")
  expect tab.is_visible("This is now your own study.")
  tab.reload()
  expect says_unreadable(tab) == is_full and not tab.is_visible("This is now your own study.")
}

test "the first example isn't a stand-in once it's been kept on purpose" {
  set_time_limit(120s)
  tab = open_with_save(damaged_save)
  for button in ["New", "Undo"] { tab.click(button) }
  open_example(tab, Example.bare_calls)
  tab.click("Keep as mine")
  tab.reload()
  expect painted_counts(tab) == ["98", "145", "81"] and not says_unreadable(tab)
}

test "the message is in sight after a visit, however far the page was scrolled" {
  set_time_limit(120s)
  tab = open_with_save(damaged_save)
  tab.resize(375, 553)
  tab.scroll_by(css(".felt"), 0, 200)
  tab.visit("/#study=AA////")
  tab.scroll_by(css(".felt"), 0, 200)
  expect tab.bounding_box(css(".visit")).y < 0.0
  tab.back()
  expect becomes_true(1s, () => tab.bounding_box(css(".damaged")).y >= 0.0)
}

test "a damaged link doesn't call the example one's own study" {
  tab = open_with_save(damaged_save, "/#study=K")
  expect says_unreadable(tab) and tab.has_text(css(".toast"), "That link is damaged")
  expect not tab.has_text(css(".toast"), "your own study")
}

test "the chart stays put when a first click saves the example, so a second paints the same cell" {
  set_time_limit(120s)
  tab = open_with_save(damaged_save)
  tab.resize(each(320, 375, 800), 700)
  before = tab.bounding_box(css(".chart"))
  tab.double_click("Q5s")
  expect painted_counts(tab) == ["101", "145", "81"] and not says_unreadable(tab)
  expect tab.bounding_box(css(".chart")) == before
}

// A plain model of the page, from the rules in README.md.
type Timeline { now: Study, past: List<Study> = [], future: List<Study> = [] }

// An entry in the browser's history.
type Entry = own | visit(Study)

// `behind` is where Back leads, with the nearest entry last. If `began_unreadable`, then `own`
// begins with an example that the student never chose.
type Model {
  own: Timeline,
  visit: Timeline? = none,
  behind: List<Entry> = [],
  began_unreadable: Bool = false,
}

fn Model.is_unreadable(self) -> Bool { @began_unreadable and @own.past.is_empty() }

fn Timeline.add(edit self, next: Study) {
  @past.push(replace(edit @now, next))
  @future.clear()
}

fn Timeline.undo(edit self) {
  earlier = @past.pop() else return
  @future.push(replace(edit @now, earlier))
}

fn Timeline.redo(edit self) {
  later = @future.pop() else return
  @past.push(replace(edit @now, later))
}

fn Model.open(self) -> edit Timeline {
  if edit @visit is some(visit) { return visit }
  @own
}

fn Model.change(edit self, next: Study) {
  if next != @open().now { @open().add(next) }
}

// One's own study is always one Back from a visit, even from one that follows another.
fn Model.begin_visit(edit self, study: Study) {
  if @visit is some(left) { @behind.push(:visit(left.now)) }
  @behind.push(:own)
  @visit = Timeline { now: study }
}

// These runs stay on the last street, and only ever follow raises.
fn arrives(study: Study, combo: Combo) -> Bool {
  study.plans.all(plan => plan.chart.paint_of(combo) == :raise)
}

fn with_paint(take study: Study, range: Str, paint: Paint) -> Study {
  arriving = read_range(range).filter(combo => arrives(study, combo))
  study.chart.paint(arriving, paint)
  study
}

table Link | text: Str {
  aces     | "AA////"
  kings    | "KK////"
  // Some of the moves' cells arrive at its flop, where queens have paint but are out.
  streets  | "preflop/raises/KK,72o,52o,32o///KK-QQ////Khxx4s"
}

type Move =
  | open(Link)
  | example
  | paint
  | type_text
  | type_board
  | pick_card
  | follow
  | drop
  | new
  | undo
  | redo
  | reload
  | keep
  | back_to_mine
  | back
  | paint_in_another_tab
  | damage_and_reload

type Moves = List<Move> where it.size <= 7

// Each move has a cell and a card of its own, so that none repeats another.
fn make_move(tab: BrowserTab, edit model: Model, move: Move, number: Int) {
  (cell, card) = (all_cells[all_cells.size - 2 - number].name(), deck[number * 4])
  var shown = copy model.open().now
  match move {
    :open(link) => if tab.address() != "/#study={link.text}" {
      tab.visit("/#study={link.text}")
      model.begin_visit(study_of(link.text))
    }
    :example => {
      open_example(tab, Example.button)
      if model.visit is none { model.begin_visit(Example.button.study()) }
      model.change(Example.button.study())
    }
    :paint => {
      tab.press_in(cell, "enter")
      model.change(with_paint(shown, cell, :raise))
    }
    :type_text => {
      tab.click("Text")
      tab.type("Raise range", "{tab.value("Raise range")} {cell}")
      tab.click("Paint the chart")
      model.change(with_paint(shown, cell, :raise))
    }
    :type_board => {
      // These are diamonds, so they're never picked, and never block a whole cell.
      flop = [0, 1, 2].map(step => deck[(number + step) * 4 + 1])
      tab.click("Text")
      tab.type("Raise range", "{tab.value("Raise range")} {cell}")
      tab.type("Board", flop.map(dealt => dealt.code()).join(" "))
      tab.click("Paint the chart")
      shown.known.clear_board()
      for dealt in flop { shown.known.add(:board, dealt) }
      model.change(with_paint(shown, cell, :raise))
    }
    :pick_card => if not shown.known.is_full(:board) and not shown.known.has(card) {
      tab.click(card.name())
      shown.known.add(:board, card)
      model.change(shown)
    }
    :follow => if shown.can_follow() {
      tab.click("Follow raises")
      shown.follow(:raises)
      model.change(shown)
    }
    :drop => if not shown.plans.is_empty() {
      tab.click("Drop last street")
      shown.drop_last()
      model.change(shown)
    }
    :new => {
      tab.click("New")
      model.change(Study {})
    }
    :undo => {
      tab.press("ctrl+z")
      model.open().undo()
    }
    :redo => {
      tab.press("ctrl+shift+z")
      model.open().redo()
    }
    :reload => {
      tab.reload()
      model.began_unreadable = model.is_unreadable()
      model.own = Timeline { now: model.own.now }
      model.visit = model.visit.map(visit => Timeline { now: visit.now })
    }
    :keep => if model.visit.take() is some(visit) {
      tab.click("Keep as mine")
      model.own.add(visit.now)
    }
    :back_to_mine => if model.visit.take() is not none { tab.click("Back to mine") }
    :back => if model.behind.pop() is some(entry) {
      tab.back()
      model.visit = if entry is :visit(study) { Timeline { now: study } } else { none }
    }
    :paint_in_another_tab => {
      painted = with_paint(model.own.now, cell, :fold)
      if painted != model.own.now {
        (model.own, model.began_unreadable) = (Timeline { now: painted }, false)
      }

      if not model.is_unreadable() { overwrite_save(tab, json.encode(model.own.now)) }
    }
    :damage_and_reload => {
      overwrite_save(tab, damaged_save)
      (model.own, model.began_unreadable) = (Timeline { now: Example.bare_calls.study() }, true)
      make_move(tab, edit model, :reload, number)
    }
  }
}

fn cells_of(study: Study) -> Text {
  painted = all_cells.filter(cell => {
    cell.combos().any(combo => {
      is_blocked = study.known.has(combo.high) or study.known.has(combo.low)
      arrives(study, combo) and study.chart.paint_of(combo) != :blank and not is_blocked
    })
  })

  painted.map(cell => cell.name()).join(" ")
}

// It starts at a link, in a tab that has shown nothing before.
fn check_moves(moves: [Move]) {
  tab = open_with_save(deuces_save, "/#study=AA////")
  var model = Model { own: Timeline { now: saved_study(tab) } }
  model.begin_visit(with_paint(Study {}, "AA", :raise))

  for number, move in moves {
    make_move(tab, edit model, move, number)

    // Undoing Keep as mine may change only an earlier street, and so show that one.
    if move is :undo | :redo { tab.press_in(css("[role=tab][aria-selected=true]"), "end") }
    if model.began_unreadable {
      expect saved_text(tab) == damaged_save
        or tab.stored(:local, "{save_key}.unread") == damaged_save
    }

    if not (model.is_unreadable() and saved_text(tab) == damaged_save) {
      expect saved_study(tab) == model.own.now
    }

    (open, is_visiting) = (model.open(), model.visit is not none)
    expect says_unreadable(tab) == (model.is_unreadable() and not is_visiting)
    expect painted_cells(tab) == cells_of(open.now)
    expect board_size(tab) == open.now.known.board().size
    expect tab.count(css("[role=tab][aria-selected=false]")) == open.now.plans.size
    expect tab.attribute(css("[role=tab]:last-child"), "aria-selected") == "true"
    expect tab.address() == if is_visiting { "/#{write_link(open.now.written())}" } else { "/" }
    expect is_a_visit(tab) == is_visiting
    expect tab.is_disabled("Undo") == open.past.is_empty()
    expect tab.is_disabled("Redo") == open.future.is_empty()
  }
}

test "only Keep as mine saves a visit, whatever the student does" (moves: Moves) {
  set_time_limit(120s)
  check_moves(moves)
}

// Generated runs are short, and seldom come upon these.
test "Undo after Keep as mine saves the former study, whatever came before" {
  set_time_limit(120s)
  before: List<Move> = each(
    [:paint, :type_text, :paint_in_another_tab, :undo],
    [:back, :paint, :example, :new, :example, :pick_card],
    [:back, :follow, :open(:streets), :paint, :reload],
    [:type_board, :follow, :pick_card, :type_board, :undo],
    // The visit is the same as one's own study.
    [:back, :paint, :new, :open(:kings), :new],
  )

  check_moves(before + [:keep, :undo, :undo, :redo, :redo])
}

test "an example never stands in for the save without a word, however it's come back to" {
  set_time_limit(120s)
  way: List<Move> = each(
    [:back, :example, :back_to_mine],
    [:keep, :undo, :redo, :undo, :reload],
    [:back, :paint, :undo, :reload, :new, :reload],
    [:back, :paint, :example, :back, :undo, :redo],
    [:back, :paint, :damage_and_reload, :paint_in_another_tab],
  )

  start: List<Move> = [:damage_and_reload]
  check_moves(start + way)
}

test "Undo outlasts another tab's stroke on a hand that's out, which changes nothing" {
  set_time_limit(120s)
  check_moves([:follow, :keep, :paint_in_another_tab, :undo])
}

test "Back outside a visit stays in one's own study, or returns to an earlier visit" {
  set_time_limit(120s)
  leave: Move = each(:back, :keep, :back_to_mine)
  meanwhile: Move = each(:paint, :reload)
  check_moves([:paint, :open(:kings), leave, meanwhile, :back, :back, :undo, :back, :undo])
}

test "text that was typed during a visit doesn't reach one's own study after Back" {
  tab = open_with_save(deuces_save, "/#study=AA////")
  tab.click("Text")
  tab.type("Raise range", "AA, KK")
  tab.back()
  expect tab.value("Raise range") == "22"
  tab.click("Paint the chart")
  expect painted_cells(tab) == "22" and saved_text(tab) == deuces_save
}

test "a stroke that began during a visit doesn't go on in one's own study" {
  set_time_limit(120s)
  tab = open_with_save(deuces_save, "/#study=AA////")
  tab.point_at("KK", 10, 10)
  tab.pointer_down()
  match each("Back", "Back to mine") {
    "Back" => tab.back()
    button => tab.press_in(button, "enter")
  }

  tab.point_at("JJ", 10, 10)
  tab.pointer_up()
  expect painted_cells(tab) == "22" and saved_text(tab) == deuces_save
}

test "a change that's unfinished when a visit begins or ends goes no further" {
  set_time_limit(120s)
  (change, way) = each(
    ("stroke", "link"),
    ("stroke", "damaged link"),
    ("stroke", "Back"),
    ("stroke", "Back to mine"),
    ("stroke", "Keep as mine"),
    // The dialog covers the notice's buttons.
    ("text", "link"),
    ("text", "damaged link"),
    ("text", "Back"),
  )

  tab = open_with_save(deuces_save, if way == "link" { "/" } else { "/#study=AA////" })
  if change == "stroke" {
    tab.point_at("KK", 10, 10)
    tab.pointer_down()
  } else {
    tab.click("Text")
    tab.type("Call range", "KK")
  }

  match way {
    "link" => tab.visit("/#study=AA////")
    "damaged link" => tab.visit("/#study=K")
    "Back" => tab.back()
    button => tab.press_in(button, "enter")
  }

  before = (painted_cells(tab), tab.address(), saved_text(tab))
  if change == "stroke" {
    tab.point_at("JJ", 10, 10)
    tab.pointer_up()
  } else {
    tab.click("Paint the chart")
  }

  expect (painted_cells(tab), tab.address(), saved_text(tab)) == before
}
