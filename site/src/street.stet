// One street of a hand, and which combinations arrive there from the streets before it.
import ./chart { Chart, Paint }
import ./combos { Combo, all_combos }
import ./known { Known }

pub table Stage | label: Str | board_size: Int {
  preflop       | "Preflop"  | 0
  flop          | "Flop"     | 3
  turn          | "Turn"     | 4
  river         | "River"    | 5
}

// The first stage whose board has that many places.
pub table Stage.holding(places: Int) -> Stage {
  0     => :preflop
  1..=3 => :flop
  4     => :turn
  else  => :river
}

// The actions that go on to the next street.
pub type Followed = raises | calls | both

table includes(followed: Followed, paint: Paint) -> Bool {
  :raises or :both | :raise => true
  :calls or :both  | :call  => true
  _                | _      => false
}

// A street that has been followed.
pub data Plan { stage: Stage, followed: Followed, chart: Chart }

// What a combination is on a street. One with no paint is `blank` on the first street, which leaves
// it out of the range. On a later one it's `undecided`, and in the range because it has arrived.
pub type Mark = raise | call | fold | undecided | blank | out

// All that a street's figures depend on. Its chart also remembers the paint of those that are out.
pub data Street { earlier: List<Plan> = [], chart: Chart = Chart(), known: Known = Known() }

pub fn Street.is_first(self) -> Bool { @earlier.is_empty() }

// Cards have no part in this, so that a blocked combination has its paint on another board.
pub fn Street.arrives(self, combo: Combo) -> Bool {
  claim result == every plan in @earlier {
    (plan.chart.paint_of(combo) == :raise and plan.followed != :calls)
      or (plan.chart.paint_of(combo) == :call and plan.followed != :raises)
  }

  @earlier.all(plan => includes(plan.followed, plan.chart.paint_of(combo)))
}

pub fn Street.mark_of(self, combo: Combo) -> Mark {
  spec paint = @chart.paint_of(combo)

  claim (result == :out) == not @arrives(combo)
  claim (result == :raise) == (@arrives(combo) and paint == :raise)
  claim (result == :call) == (@arrives(combo) and paint == :call)
  claim (result == :fold) == (@arrives(combo) and paint == :fold)
  claim (result == :blank) == (@earlier.is_empty() and paint == :blank)

  if not @arrives(combo) { return :out }
  match @chart.paint_of(combo) {
    :raise => :raise
    :call => :call
    :fold => :fold
    :blank => if @is_first() { :blank } else { :undecided }
  }
}

// Erases the combinations that don't arrive here.
pub fn Street.without_out(self, take chart: Chart) -> Chart {
  claim every combo: Combo {
    result.paint_of(combo) == if @arrives(combo) { (old chart).paint_of(combo) } else { :blank }
  }

  chart.paint(all_combos().filter(combo => not @arrives(combo)), :blank)
  chart
}
