// A strip of the range's colors, which fills whatever it's put in.
import ./totals { Tally, actions }

// Each color is as wide as its share of `whole`.
pub view PaintBar(tally: Tally, whole: Int) {
  <span class="paint-bar">
    for scope in actions {
      if tally.count(scope) > 0 {
        <i class="paint-{scope.name}" style.width="{share(tally.count(scope), whole)}%"></i>
      }
    }
    if tally.undecided > 0 {
      <i class="paint-undecided" style.width="{share(tally.undecided, whole)}%"></i>
    }
  </span>
}

fn share(part: Int, whole: Int) -> F64 { F64(part * 100) / F64(whole) }
