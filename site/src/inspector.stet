// One cell, expanded into its real suit combinations. Each can be painted by itself.
import ./brush
import ./card_face { CardFace }
import ./combos { Cell, Combo }
import ./holdings { Holding }
import ./session
import ./spotlight
import ./wording { hand_label }

pub view Inspector(cell: Cell) {
  live left = session.holdings.filter(holding => holding.combo.cell() == cell)

  <section class="inspector panel" aria-label="Suit combinations">
    <header>
      <h2>{cell.name()}</h2>
      <span>"{@left.size} of {cell.combos().size} combos left"</span>
      if brush.tool.paint is not none { <small>"Click one to paint just those suits"</small> }
    </header>
    <div class="combos {cell.shape().name}">
      for combo in cell.combos() key combo.id() {
        <ComboButton combo={combo} holding={@left.first_where(holding => holding.combo == combo)}/>
      }
    </div>
  </section>
}

// `holding` is none if a known card blocks the combination.
view ComboButton(combo: Combo, holding: Holding?) {
  live paint = session.street.chart.paint_of(combo)
  live is_lit =
    holding is some(held) and spotlight.lit is some(total) and total.has(held, session.street)

  <button
    class="plain combo paint-{@paint.name}"
    class.lit={@is_lit}
    aria-description={@paint.label}
    disabled={holding is none}
    on.click={if brush.tool.paint is some(color) { session.paint([combo], color) }}
  >
    <span class="two-cards"><CardFace card={combo.high}/><CardFace card={combo.low}/></span>
    <span class="holds">
      if holding is some(held) {
        // There's no room for " + board pair", which everyone has anyway.
        <b>{hand_label(held.hand, session.known.board()).replace(" + board pair", "")}</b>
        if held.draws.first() is some(best) { <span>{best.short_label}</span> }
      } else {
        "Blocked"
      }
    </span>
  </button>
}
