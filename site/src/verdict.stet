// What an action gives away about the hands that take it.
import ./hands { Strength }
import ./holdings { Holding }
import ./street { Street }
import ./totals { Group, Scope, Total, actions, covers, size_of, tally }

pub table Verdict | label: Str {
  no_hands        | "No hands"
  only_weak       | "Only weak hands"
  capped          | "Nothing strong"
  mixed           | "Mixed"
  only_strong     | "Only strong hands"
}

spec fn holds(scope: Scope, strength: Strength, holdings: [Holding], street: Street) -> Bool {
  any holding in holdings {
    holding.strength == strength and covers(scope, street.mark_of(holding.combo))
  }
}

pub fn judge(scope: Scope, holdings: [Holding], street: Street) -> Verdict {
  spec strong = holds(scope, :strong, holdings, street)
  spec medium = holds(scope, :medium, holdings, street)
  spec weak = holds(scope, :weak, holdings, street)

  claim (result == :only_weak) == (weak and not medium and not strong)
  claim (result == :only_strong) == (strong and not medium and not weak)
  claim (result == :capped) == (medium and not strong)
  claim (result == :no_hands)
    == every holding in holdings { not covers(scope, street.mark_of(holding.combo)) }

  strong_count = tally(:strength(:strong), holdings, street).count(scope)
  weak_count = tally(:strength(:weak), holdings, street).count(scope)
  count = tally(:everything, holdings, street).count(scope)
  if count == 0 { return :no_hands }
  if weak_count == count { return :only_weak }
  if strong_count == count { return :only_strong }
  if strong_count == 0 { :capped } else { :mixed }
}

// Folding only weak hands is as it should be. An opponent can attack a raise or a call like that.
pub fn Verdict.exposes(self, scope: Scope) -> Bool {
  scope != :fold and self is :only_weak | :capped
}

// A raise or a call is flagged exactly when it has hands, and none is strong. A fold never is.
pub proof fn flags_what_lacks_strength(scope: Scope, holdings: [Holding], street: Street) {
  require actions.has(scope)

  spec has_hands = any holding in holdings { covers(scope, street.mark_of(holding.combo)) }

  claim judge(scope, holdings, street).exposes(scope)
    == (scope is :raise | :call and has_hands and not holds(scope, :strong, holdings, street))
}

// These four divide an action's hands among them.
pub table Band | group: Group {
  strong       | :strength(:strong)
  medium       | :strength(:medium)
  drawing      | :weak_with_draw
  weak         | :weak_without_draw
}

// Each combination is in exactly one band, so an action's bands add up to all of its hands.
pub proof fn bands_add_up(scope: Scope, holdings: [Holding], street: Street) {
  claim every holding in holdings { Band.all.count(band => band.group.has(holding)) == 1 }
  claim Band.all.sum(band => size_of(Total { group: band.group, scope }, holdings, street))
    == size_of(Total { scope }, holdings, street)

  if holdings.size > 0 { bands_add_up(scope, holdings[..holdings.size - 1], street) }
}
