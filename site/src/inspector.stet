// One cell, expanded into its real suit combinations. Each can be painted by itself.
import ./brush
import ./card_face { CardFace }
import ./combos { Cell, Combo }
import ./edits
import ./holdings { Holding }
import ./session
import ./spotlight
import ./wording { out_note, short_hand_label }

pub view Inspector(cell: Cell) {
  live left = session.holdings.filter(holding => holding.combo.cell() == cell)
  live out = @left.count(holding => not session.street.arrives(holding.combo))

  <section class="inspector panel" aria-label="Suit combinations">
    <header>
      <h2>{cell.name()}</h2>
      <span>"{@left.size - @out} of {cell.combos().size} combos left{out_note(@out)}"</span>
      if brush.tool.paint is not none { <small>"Click one to paint just those suits"</small> }
    </header>
    <div class="combos {cell.shape().name}">
      for combo in cell.combos() key combo.id() {
        <ComboButton combo={combo} holding={@left.first_where(holding => holding.combo == combo)}/>
      }
    </div>
  </section>
}

// `holding` is none if a known card blocks the combination.
view ComboButton(combo: Combo, holding: Holding?) {
  live mark = session.street.mark_of(combo)
  live is_out = holding is not none and @mark == :out
  live is_lit =
    holding is some(held) and spotlight.lit is some(total) and total.has(held, session.street)

  <button
    class="plain combo paint-{@mark.name}"
    class.out={@is_out}
    class.lit={@is_lit}
    aria-description={
      if @mark == :out { "Out" } else { session.street.chart.paint_of(combo).label }
    }
    disabled={holding is none or @is_out}
    on.click={if brush.tool.paint is some(color) { edits.paint([combo], color) }}
  >
    <span class="two-cards"><CardFace card={combo.high}/><CardFace card={combo.low}/></span>
    <span class="holds">
      if @is_out {
        "Out"
      } else if holding is some(held) {
        <b>{short_hand_label(held.hand, session.known.board())}</b>
        if held.draws.first() is some(best) { <span>{best.short_label}</span> }
      } else {
        "Blocked"
      }
    </span>
  </button>
}
