// The total whose cells are lit on the chart. Pointing at a figure lights it, and a click pins it.
import icons { Icon }
import ./chart { Paint }
import ./edits
import ./session
import ./totals { Tally, Total, tally, tally_by_cell }
import ./wording { group_label, out_note }

var hovered: Total? = none
var pinned: Total? = none

pub live lit = if @hovered is none { @pinned } else { @hovered }
pub live lit_cells = @lit.map(total => tally_by_cell(total, session.holdings, session.street))

// A new card can take a figure off the page, and its light mustn't outlast it.
task follow_cards {
  restart on session.known

  @hovered = none
  total = @pinned else return
  is_possible = session.holdings.any(holding => total.group.has(holding))
  if not is_possible or not session.known.has_flop() { @pinned = none }
}

pub fn turn_off() { (@hovered, @pinned) = (none, none) }

fn name_of(total: Total) -> Text {
  "{total.scope.label}: {group_label(total.group, session.known.board())}"
}

fn repaint(total: Total, paint: Paint) {
  edits.paint(total.combos(session.holdings, session.street), paint)
  turn_off()
}

// A total's count, which lights the cells behind it.
pub view Figure(total: Total, count: Int, children: view(), ...button) {
  <button
    class="plain figure paint-{total.scope.name}"
    class.zero={count == 0}
    aria-label="{name_of(total)}, {count}"
    aria-pressed={@pinned == total}
    on.pointerenter={if not event.touch { @hovered = total }}
    on.pointerleave={@hovered = none}
    on.click={(@hovered, @pinned) = (none, if @pinned == total { none } else { total })}
    ...
  >
    children()
    <span class="count">{count.with_commas()}</span>
  </button>
}

// Says what's lit, and offers to paint it.
pub view Caption() {
  <div class="caption" class.pinned={@pinned is not none} tabindex="-1">
    if @lit is some(total) and @lit_cells is some(cells) {
      count = cells.sum(cell => cell.count(:chart))
      out = cells.sum(cell => cell.out)
      cell_count = cells.count(cell => cell != Tally {})
      <Thumbnail cells={cells}/>
      <p>
        <strong>{name_of(total)}</strong>
        <small>
          "{count.with_noun("combo", "combos")} in {cell_count.with_noun("cell", "cells")}"
          {out_note(out)}
        </small>
      </p>
      if @pinned == total {
        <div class="repaint" role="group" aria-label="Paint what's lit">
          <small>"Paint as"</small>
          for paint in Paint.all {
            <button
              class="small paint-{paint.name}"
              aria-label="Make these {paint.label}"
              disabled={count == out}
              on.click={repaint(total, paint)}
            >
              if paint == :blank { <Icon name={icons.eraser}/> } else { {paint.label} }
            </button>
          }
          <button class="small icon ghost" aria-label="Unpin" on.click={turn_off()}>
            <Icon name={icons.x}/>
          </button>
        </div>
      }
    } else {
      <p class="hint">
        if session.street.is_first() {
          "Drag to paint. Point at a total to light its cells, or click to pin it."
        } else {
          unpainted = tally(:everything, session.holdings, session.street).undecided
          <b>"{unpainted.with_commas()} unpainted."</b>
          " Striped hands are out."
        }
      </p>
      <button class="small rest" on.click={edits.fold_the_rest()}>"Fold the rest"</button>
    }
  </div>
}

// On a phone the chart is out of sight of the totals, so the caption carries a small one.
view Thumbnail(cells: [Tally]) {
  <div class="thumbnail" aria-hidden="true">
    for index, cell in cells key index { <i class.on={cell != Tally {}}></i> }
  </div>
}
