// A strip of the three actions' colors, which fills whatever it's put in.
import ./totals { Tally, actions }

// Each color is as wide as its share of `whole`.
pub view PaintBar(tally: Tally, whole: Int) {
  <span class="paint-bar">
    for scope in actions {
      if tally.count(scope) > 0 {
        <i
          class="paint-{scope.name}"
          style.width="{F64(tally.count(scope) * 100) / F64(whole)}%"
        ></i>
      }
    }
  </span>
}
