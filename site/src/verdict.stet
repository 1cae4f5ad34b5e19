// What an action gives away about the hands that take it.
import ./chart { Chart }
import ./hands { Strength }
import ./holdings { Holding }
import ./totals { Scope, covers, tally }

pub table Verdict | label: Str {
  no_hands        | "No hands"
  only_weak       | "Only weak hands"
  capped          | "Nothing strong"
  mixed           | "Mixed"
  only_strong     | "Only strong hands"
}

spec fn holds(scope: Scope, strength: Strength, holdings: [Holding], chart: Chart) -> Bool {
  any holding in holdings {
    holding.strength == strength and covers(scope, chart.paint_of(holding.combo))
  }
}

pub fn judge(scope: Scope, holdings: [Holding], chart: Chart) -> Verdict {
  spec strong = holds(scope, :strong, holdings, chart)
  spec medium = holds(scope, :medium, holdings, chart)
  spec weak = holds(scope, :weak, holdings, chart)

  claim (result == :only_weak) == (weak and not medium and not strong)
  claim (result == :only_strong) == (strong and not medium and not weak)
  claim (result == :capped) == (medium and not strong)
  claim (result == :no_hands)
    == every holding in holdings { not covers(scope, chart.paint_of(holding.combo)) }

  strong_count = tally(:strength(:strong), holdings, chart).count(scope)
  weak_count = tally(:strength(:weak), holdings, chart).count(scope)
  count = tally(:everything, holdings, chart).count(scope)
  if count == 0 { return :no_hands }
  if weak_count == count { return :only_weak }
  if strong_count == count { return :only_strong }
  if strong_count == 0 { :capped } else { :mixed }
}
