// Everything that a student sets up, and the rules for changing it.
import ./board_text { BoardDraft, write_board }
import ./chart { Chart, Paint }
import ./combos { Combo }
import ./known { Known, Zone }
import ./street { Followed, Plan, Stage, Street }

part saved_form

// `plans` are the earlier streets, and `chart` is the last street's. They're numbered from 0.
pub data Study { plans: List<Plan> = [], chart: Chart = Chart(), known: Known = Known() }
  where are_in_order(plans)

// Each street has more cards than the one before, and nothing comes after the river.
fn are_in_order(plans: [Plan]) -> Bool {
  for index, plan in plans {
    if plan.stage == :river { return false }
    if index > 0 and plan.stage.board_size <= plans[index - 1].stage.board_size { return false }
  }

  true
}

pub fn Study.last(self) -> Int { @plans.size }

pub fn Study.street(self, index: Int) -> Street {
  require 0 <= index <= @last()

  claim result.earlier == @plans[..index] and result.known.opponent == @known.opponent
  claim result.chart == if index == @last() { @chart } else { @plans[index].chart }

  // The last street knows the whole board, and an earlier one just its own places.
  claim every place, card in result.known.places {
    is_own = index == @last() or place < @plans[index].stage.board_size
    card == if is_own { @known.places[place] } else { none }
  }

  plan = @plans.get(index) else return Street { earlier: @plans, chart: @chart, known: @known }
  Street { earlier: @plans[..index], chart: plan.chart, known: @known.up_to(plan.stage.board_size) }
}

// The last street is as far on as the board, and always further than the street before it.
pub fn Study.stage(self, index: Int) -> Stage {
  if @plans.get(index) is some(plan) { return plan.stage }
  least = if @plans.last() is some(before) { before.stage.board_size + 1 } else { 0 }
  Stage.holding(max(least, @known.reach()))
}

pub fn Study.can_follow(self) -> Bool {
  spec size = @known.board().size
  spec has_no_gap = every place in 0..size { @known.places[place] is not none }
  spec has_more = if @plans.last() is some(before) { size > before.stage.board_size }

  claim result == (size is 0 | 3 | 4 and has_no_gap and has_more)

  stage = @stage(@last())
  stage != :river and @known.next_place(:board) == stage.board_size
}

// Keeps the last street as a plan, and starts a blank one.
pub fn Study.follow(edit self, followed: Followed) {
  require @can_follow()

  claim @last() == old @last() + 1 and @plans[..old @last()] == old @plans
  claim @plans[old @last()].followed == followed and @known == old @known
  claim @street(old @last()) == old @street(@last())
  claim every combo: Combo { @chart.paint_of(combo) == :blank }

  stage = @stage(@last())
  @plans.push(Plan { stage, followed, chart: replace(edit @chart, Chart()) })
}

pub fn Study.set_followed(edit self, index: Int, followed: Followed) {
  require 0 <= index < @last()

  claim @last() == old @last() and @chart == old @chart and @known == old @known
  claim every at, plan in old @plans {
    @plans[at] == if at == index { Plan { ..plan, followed } } else { plan }
  }

  @plans[index].followed = followed
}

// The only street stays.
pub fn Study.drop_last(edit self) {
  claim @known == old @known
  claim if old @plans.last() is some(plan) {
    @chart == plan.chart and @plans + [plan] == old @plans
  } else {
    identical(self, old self)
  }

  plan = @plans.pop() else return
  @chart = plan.chart
}

// Whether that street is still there in `other`, though its paint or its cards may have changed.
pub fn Study.shares_street(self, index: Int, other: Study) -> Bool {
  if index > min(@last(), other.last()) { return false }
  for earlier in 0..index {
    if @stage(earlier) != other.stage(earlier) { return false }
  }

  index == @last() == other.last() or @stage(index) == other.stage(index)
}

// The street on which to see how this differs from `before`, for someone who has `open` open. A
// card changes every street that knows it, so that may be the open one.
pub fn Study.changed_street(self, before: Study, open: Int) -> Int {
  require 0 <= open <= before.last()

  if @last() != before.last() or @chart != before.chart { return @last() }
  for index, plan in reverse @plans {
    if plan != before.plans[index] { return index }
  }

  for index in open..=@last() {
    if @street(index).known != before.street(index).known { return index }
  }

  open
}

fn Study.set_chart(edit self, index: Int, take chart: Chart) {
  if index == @last() { @chart = chart } else { @plans[index].chart = chart }
}

// Nothing differs between the two studies but the paint of that street.
spec fn differ_only_on(index: Int, a: Study, b: Study) -> Bool {
  a.known == b.known
    and a.last() == b.last()
    and (index == a.last() or a.chart == b.chart)
    and every at, plan in a.plans {
      plan == if at == index { Plan { ..b.plans[at], chart: plan.chart } } else { b.plans[at] }
    }
}

pub fn Study.paint(edit self, index: Int, combos: [Combo], paint: Paint) {
  require 0 <= index <= @last()

  spec was = old @street(index)

  claim differ_only_on(index, self, old self)
  claim every combo: Combo {
    @street(index).chart.paint_of(combo)
      == if combos.has(combo) and was.arrives(combo) { paint } else { was.chart.paint_of(combo) }
  }

  var street = @street(index)
  arriving = combos.filter(combo => street.arrives(combo))
  street.chart.paint(arriving, paint)
  @set_chart(index, street.chart)
}

// Makes the changes that turned `before` into `after`, to those combinations that arrive.
pub fn Study.copy_changes(edit self, index: Int, before: Chart, after: Chart) {
  require 0 <= index <= @last()

  spec was = old @street(index)

  claim differ_only_on(index, self, old self)
  claim every combo: Combo {
    is_changed = was.arrives(combo) and after.paint_of(combo) != before.paint_of(combo)
    @street(index).chart.paint_of(combo)
      == if is_changed { after.paint_of(combo) } else { was.chart.paint_of(combo) }
  }

  var street = @street(index)
  (from, to) = (street.without_out(before), street.without_out(after))
  street.chart.copy_changes(from, to)
  @set_chart(index, street.chart)
}

// How many of the board's places can be typed on that street.
pub fn Study.board_room(self, index: Int) -> Size {
  require 0 <= index <= @last()

  if index == @last() { Zone.board.capacity } else { @plans[index].stage.board_size }
}

// An earlier preflop has no box, so a draft that was begun before it was followed is dropped.
pub fn Study.type_board(edit self, index: Int, draft: BoardDraft) {
  require 0 <= index <= @last()

  // These are the places that the street knows.
  spec own = if index == old @last() { 5 } else { (old @plans)[index].stage.board_size }

  claim @plans == old @plans and @chart == old @chart and @known.opponent == old @known.opponent
  claim every place in own..5 { @known.places[place] == (old @known.places)[place] }
  claim succeeds or identical(self, old self)

  // A box that wasn't touched is never refused and changes nothing, whatever has happened since.
  claim if draft.text == write_board(draft.shown) { succeeds and identical(self, old self) }

  claim if succeeds and own > 0 {
    if draft.new_board(own) returns some(board) {
      board.size <= own and every place in 0..own {
        @known.places[place] == if place < board.size { board[place] } else { none }
      }
    } else {
      identical(self, old self)
    }
  }

  room = @board_room(index)
  if room == 0 { return }
  board = draft.new_board(room) else return
  @known.replace_board(room, board)
}

// Every figure on a street comes from its Street, so these two say that none of them changes.
pub proof fn later_paint_changes_nothing(study: Study, changed: Study, earlier: Int, later: Int) {
  require 0 <= earlier < later <= study.last() and differ_only_on(later, changed, study)

  claim changed.street(earlier) == study.street(earlier)
}

pub proof fn later_cards_change_nothing(study: Study, known: Known, earlier: Int) {
  require 0 <= earlier < study.last() and known.opponent == study.known.opponent
  require every place in 0..study.plans[earlier].stage.board_size {
    known.places[place] == study.known.places[place]
  }

  claim Study { ..study, known }.street(earlier) == study.street(earlier)
}
