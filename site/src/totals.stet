// Counts the holdings. Every figure that the page shows is a Total.
import ./combos { Combo, cell_count }
import ./draws { Draw }
import ./hands { Hand, Strength }
import ./holdings { Holding, Standing, find_holdings, remaining_combos }
import ./street { Mark, Street }

// Picks combinations by what they hold.
pub type Group =
  | everything
  | hand(Hand)
  | strength(Strength)
  | draw(Draw)
  | standing(Standing)
  | weak_with_draw
  | weak_without_draw

pub fn Group.has(self, holding: Holding) -> Bool {
  match self {
    :everything => true
    :hand(hand) => holding.hand == hand
    :strength(strength) => holding.strength == strength
    :draw(draw) => holding.draws.has(draw)
    :standing(standing) => holding.standing == standing
    :weak_with_draw => holding.strength == :weak and is_drawing(holding)
    :weak_without_draw => holding.strength == :weak and not is_drawing(holding)
  }
}

fn is_drawing(holding: Holding) -> Bool {
  // Overcards and a backdoor draw aren't enough.
  claim result == any draw in holding.draws {
    draw is :flush_and_straight | :flush | :open_ended | :gutshot
  }

  holding.draws.any(draw => draw.needs_one_card())
}

// Picks combinations by their marks. The first street's range is all that have an action, and a
// later one's is all that arrive.
pub table Scope | label: Str {
  raise         | "Raise"
  call          | "Call"
  fold          | "Fold"
  range         | "Range"
  chart         | "Chart"
}

pub const actions: List<Scope> = [:raise, :call, :fold]

pub table covers(scope: Scope, mark: Mark) -> Bool {
  :raise | :raise                                 => true
  :call  | :call                                  => true
  :fold  | :fold                                  => true
  :range | :raise or :call or :fold or :undecided => true
  :chart | _                                      => true
  _      | _                                      => false
}

// The other claims go by `covers`, so they can't tell if it's wrong.
claim every mark: Mark {
  covers(:raise, mark) == (mark == :raise)
    and covers(:call, mark) == (mark == :call)
    and covers(:fold, mark) == (mark == :fold)
    and covers(:range, mark) == (mark != :blank and mark != :out)
    and covers(:chart, mark)
}

pub data Total { group: Group = :everything, scope: Scope = :chart }

pub fn Total.has(self, holding: Holding, street: Street) -> Bool {
  @group.has(holding) and covers(@scope, street.mark_of(holding.combo))
}

pub fn Total.combos(self, holdings: [Holding], street: Street) -> List<Combo> {
  claim result.size == size_of(self, holdings, street)
  claim every combo: Combo {
    result.has(combo)
      == any holding in holdings { holding.combo == combo and @has(holding, street) }
  }

  holdings.filter(holding => @has(holding, street)).map(holding => holding.combo)
}

pub spec fn size_of(total: Total, holdings: [Holding], street: Street) -> Int {
  holdings.count(holding => total.has(holding, street))
}

// How many combinations have each mark.
pub data Tally {
  raise: Int = 0,
  call: Int = 0,
  fold: Int = 0,
  undecided: Int = 0,
  blank: Int = 0,
  out: Int = 0,
}

fn Tally.add(edit self, mark: Mark) {
  match mark {
    :raise => @raise += 1
    :call => @call += 1
    :fold => @fold += 1
    :undecided => @undecided += 1
    :blank => @blank += 1
    :out => @out += 1
  }
}

pub fn Tally.count(self, scope: Scope) -> Int {
  match scope {
    :raise => @raise
    :call => @call
    :fold => @fold
    :range => @raise + @call + @fold + @undecided
    :chart => @raise + @call + @fold + @undecided + @blank + @out
  }
}

pub fn Tally.arriving(self) -> Int { @count(:chart) - @out }

pub fn tally(group: Group, holdings: [Holding], street: Street) -> Tally {
  claim every scope: Scope {
    result.count(scope) == size_of(Total { group, scope }, holdings, street)
  }

  var counted = Tally {}
  for holding in holdings {
    if group.has(holding) { counted.add(street.mark_of(holding.combo)) }
  }

  counted
}

// This needs no hands to be worked out, so it's quick enough to show for every street.
pub fn range_size(street: Street) -> Int {
  claim if find_holdings(street.known) returns holdings {
    result == size_of(Total { scope: :range }, holdings, street)
  }

  remaining_combos(street.known).count(combo => covers(:range, street.mark_of(combo)))
}

spec fn Tally.size(self) -> Int { @raise + @call + @fold + @undecided + @blank + @out }

spec fn size_in_cell(index: Int, total: Total, holdings: [Holding], street: Street) -> Int {
  holdings.count(holding => holding.combo.cell().index() == index and total.has(holding, street))
}

spec fn marked_in_cell(
  index: Int,
  mark: Mark,
  total: Total,
  holdings: [Holding],
  street: Street,
) -> Int {
  holdings.count(holding => {
    is_counted_here = holding.combo.cell().index() == index and total.has(holding, street)
    is_counted_here and street.mark_of(holding.combo) == mark
  })
}

// Shares a total out among the cells behind it, by the cells' indexes.
pub fn tally_by_cell(total: Total, holdings: [Holding], street: Street) -> List<Tally> {
  claim result.size == cell_count
  claim result.sum(cell => cell.size()) == size_of(total, holdings, street)
  claim every index, cell in result { cell.size() == size_in_cell(index, total, holdings, street) }

  // A cell's colors are those of its own combinations.
  claim every index, cell in result {
    cell.raise == marked_in_cell(index, :raise, total, holdings, street)
      and cell.call == marked_in_cell(index, :call, total, holdings, street)
      and cell.fold == marked_in_cell(index, :fold, total, holdings, street)
      and cell.undecided == marked_in_cell(index, :undecided, total, holdings, street)
      and cell.out == marked_in_cell(index, :out, total, holdings, street)
  }

  var cells = List.filled(cell_count, Tally {})
  for holding in holdings {
    if total.has(holding, street) {
      cells[holding.combo.cell().index()].add(street.mark_of(holding.combo))
    }
  }

  cells
}

// No combination is under two best hands, or under none.
pub proof fn best_hands_add_up(scope: Scope, holdings: [Holding], street: Street) {
  claim Hand.all.sum(hand => size_of(Total { group: :hand(hand), scope }, holdings, street))
    == size_of(Total { scope }, holdings, street)

  if holdings.size > 0 {
    best_hands_add_up(scope, holdings[..holdings.size - 1], street)
  }
}

// No combination is counted under two actions, and the rest of the range is undecided.
pub proof fn actions_add_up(group: Group, holdings: [Holding], street: Street) {
  spec undecided =
    holdings.count(holding => group.has(holding) and street.mark_of(holding.combo) == :undecided)

  claim actions.sum(scope => size_of(Total { group, scope }, holdings, street)) + undecided
    == size_of(Total { group, scope: :range }, holdings, street)

  if holdings.size > 0 { actions_add_up(group, holdings[..holdings.size - 1], street) }
}

// A later street's range is exactly the combinations that arrive, less those with a known card.
pub proof fn range_is_what_arrives(street: Street, combo: Combo) {
  require not street.is_first()

  spec is_blocked = street.known.has(combo.high) or street.known.has(combo.low)

  claim if find_holdings(street.known) returns holdings {
    Total { scope: :range }.combos(holdings, street).has(combo)
      == (street.arrives(combo) and not is_blocked)
  }
}

// A hand that was folded or left unpainted counts under no action and in no range afterward,
// whatever is followed and whatever paint it has there.
pub proof fn folded_hands_stay_out(total: Total, holding: Holding, street: Street) {
  require any plan in street.earlier { plan.chart.paint_of(holding.combo) is :fold | :blank }

  claim total.scope == :chart or not total.has(holding, street)
}
