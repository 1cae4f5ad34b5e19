// The thirteen-by-thirteen chart, which is painted by pointer or by keyboard.
import browser
import ./aim
import ./brush
import ./chart { Paint }
import ./combos { Cell, chart_side }
import ./edits
import ./keys { cell_after_key, is_chord }
import ./paint_bar { PaintBar }
import ./session
import ./spotlight
import ./stroke { Point, cells_between }
import ./totals { Tally, Total, tally_by_cell }
import ./wording { out_note }

type Drag { pointer: Int, paint: Paint, at: Point, chart_top: F64 }

var drag: Drag? = none
var chosen = Cell.at(1)
var hovered: Cell? = none

pub live current = @hovered else @chosen

pub fn drop_stroke() { @drag = none }

fn point_of(event: PointerEvent) -> Point {
  side = F64(chart_side)
  Point { x: event.x / event.width * side, y: event.y / event.height * side }
}

fn chart_top(event: PointerEvent) -> F64 { event.client_y - event.y }

fn press(event: PointerEvent) {
  is_second_finger = @drag is some(held) and held.pointer != event.id
  if event.button != 0 or is_second_finger or aim.is_stray(event) { return }
  @chosen = point_of(event).cell() else return
  paint = brush.tool.paint else return
  @drag = Drag { pointer: event.id, paint, at: point_of(event), chart_top: chart_top(event) }
  edits.extend_stroke(@chosen.combos(), paint)
}

fn move(event: PointerEvent) {
  @hovered = point_of(event).cell()
  if @drag is some(held) and held.pointer == event.id {
    // The chart has been scrolled, and the pointer didn't cross the cells that went by.
    if (chart_top(event) - held.chart_top).abs() > 1.0 { return release(event) }

    crossed = cells_between(held.at, point_of(event))
    edits.extend_stroke(crossed.flat_map(cell => cell.combos()), held.paint)
    @drag = Drag { ..held, at: point_of(event) }
  }
}

fn release(event: PointerEvent) {
  if @drag?.pointer != event.id { return }
  @drag = none
  session.end_step()
}

// A long press or a Mac's Control-click would open a menu, which swallows the end of the stroke.
fn keep_menu_shut(event: PointerEvent) {
  if @drag is not none { event.prevent_default() }
}

// The focus would choose the cell, and show its suits.
fn keep_focus(event: PointerEvent) {
  if aim.is_stray(event) { event.prevent_default() }
}

// A key or a screen reader clicks with no pointer, so `press` never hears of it.
fn activate(cell: Cell) {
  @chosen = cell
  if brush.tool.paint is some(paint) { edits.paint(cell.combos(), paint) }
}

fn step(event: KeyEvent) {
  if is_chord(event) { return }
  @chosen = cell_after_key(@chosen, event.key) else return
  @hovered = none
  event.prevent_default()
  Window.focus("cell-{@chosen.index()}")
}

pub view Grid() {
  live remaining = tally_by_cell(Total {}, session.holdings, session.street)

  <div
    class="chart"
    class.painting={brush.tool.paint is not none}
    role="group"
    aria-label="Starting hands"
    on.mount={aim.watch(element)}
    on.pointerdown={press(event)}
    on.mousedown={keep_focus(event)}
    on.pointermove={move(event)}
    on.pointerup={release(event)}
    on.pointercancel={release(event)}
    on.contextmenu={keep_menu_shut(event)}
    on.pointerleave={@hovered = none}
    on.keydown={step(event)}
  >
    for index, left in @remaining key index {
      <Square
        cell={Cell.at(index)}
        left={left}
        lit={spotlight.lit_cells.map(cells => cells[index])}
        counts_out={spotlight.lit?.scope == :chart}
      />
    }
  </div>
}

// `left` is what the known cards leave of the cell, and `lit` is its part of the total that's lit.
view Square(cell: Cell, left: Tally, lit: Tally?, counts_out: Bool) {
  live whole = left.count(:chart)
  live count = if counts_out { @whole } else { left.arriving() }
  live paints = "{left.raise} raise, {left.call} call, {left.fold} fold"
  live is_lit = lit is some(part) and part != Tally {}
  live shown = if @is_lit and lit is some(part) { part } else { left }

  <button
    id="cell-{cell.index()}"
    class="plain cell {cell.shape().name}"
    class.painted={left.count(:range) > left.undecided}
    class.undecided={left.undecided > 0}
    class.some-out={left.out > 0}
    class.out={left.out > 0 and left.arriving() == 0}
    class.lit={@is_lit}
    class.dim={lit is not none and not @is_lit}
    class.blocked={@whole == 0}
    aria-label={cell.name()}
    aria-description="{left.arriving()} left: {@paints}{out_note(left.out)}"
    aria-current={cell == @chosen}
    tabindex={if cell == @chosen { 0 } else { -1 }}
    on.focus={@chosen = cell}
    on.click={if event.click_count == 0 { activate(cell) }}
  >
    <PaintBar tally={@shown} whole={@whole}/>
    <b>{cell.name()}</b>
    <small>
      if @is_lit { "{@shown.count(:chart)}/{@count}" } else { "{@count}" }
    </small>
  </button>
}
