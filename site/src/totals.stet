// Counts the holdings. Every figure that the page shows is a Total.
import ./chart { Chart, Paint }
import ./combos { Combo, cell_count }
import ./draws { Draw }
import ./hands { Hand, Strength }
import ./holdings { Holding, Standing }

// Picks combinations by what they hold.
pub type Group =
  | everything
  | hand(Hand)
  | strength(Strength)
  | draw(Draw)
  | standing(Standing)
  | weak_with_draw
  | weak_without_draw

pub fn Group.has(self, holding: Holding) -> Bool {
  match self {
    :everything => true
    :hand(hand) => holding.hand == hand
    :strength(strength) => holding.strength == strength
    :draw(draw) => holding.draws.has(draw)
    :standing(standing) => holding.standing == standing
    :weak_with_draw => holding.strength == :weak and is_drawing(holding)
    :weak_without_draw => holding.strength == :weak and not is_drawing(holding)
  }
}

fn is_drawing(holding: Holding) -> Bool {
  // Overcards and a backdoor draw aren't enough.
  claim result == any draw in holding.draws {
    draw is :flush_and_straight | :flush | :open_ended | :gutshot
  }

  holding.draws.any(draw => draw.needs_one_card())
}

// Picks combinations by their paint. The range is all that have an action.
pub table Scope | label: Str {
  raise         | "Raise"
  call          | "Call"
  fold          | "Fold"
  range         | "Range"
  chart         | "Chart"
}

pub const actions: List<Scope> = [:raise, :call, :fold]

pub table covers(scope: Scope, paint: Paint) -> Bool {
  :raise | :raise                   => true
  :call  | :call                    => true
  :fold  | :fold                    => true
  :range | :raise or :call or :fold => true
  :chart | _                        => true
  _      | _                        => false
}

// The other claims go by `covers`, so they can't tell if it's wrong.
claim every paint: Paint {
  covers(:raise, paint) == (paint == :raise)
    and covers(:call, paint) == (paint == :call)
    and covers(:fold, paint) == (paint == :fold)
    and covers(:range, paint) == (paint != :blank)
    and covers(:chart, paint)
}

pub data Total { group: Group = :everything, scope: Scope = :chart }

pub fn Total.has(self, holding: Holding, chart: Chart) -> Bool {
  @group.has(holding) and covers(@scope, chart.paint_of(holding.combo))
}

pub fn Total.combos(self, holdings: [Holding], chart: Chart) -> List<Combo> {
  claim result.size == size_of(self, holdings, chart)
  claim every combo: Combo {
    result.has(combo) == any holding in holdings { holding.combo == combo and @has(holding, chart) }
  }

  holdings.filter(holding => @has(holding, chart)).map(holding => holding.combo)
}

pub spec fn size_of(total: Total, holdings: [Holding], chart: Chart) -> Int {
  holdings.count(holding => total.has(holding, chart))
}

// How many combinations have each paint.
pub data Tally { raise: Int = 0, call: Int = 0, fold: Int = 0, blank: Int = 0 }

fn Tally.add(edit self, paint: Paint) {
  match paint {
    :raise => @raise += 1
    :call => @call += 1
    :fold => @fold += 1
    :blank => @blank += 1
  }
}

pub fn Tally.count(self, scope: Scope) -> Int {
  match scope {
    :raise => @raise
    :call => @call
    :fold => @fold
    :range => @raise + @call + @fold
    :chart => @raise + @call + @fold + @blank
  }
}

pub fn tally(group: Group, holdings: [Holding], chart: Chart) -> Tally {
  claim every scope: Scope {
    result.count(scope) == size_of(Total { group, scope }, holdings, chart)
  }

  var counted = Tally {}
  for holding in holdings {
    if group.has(holding) { counted.add(chart.paint_of(holding.combo)) }
  }

  counted
}

spec fn Tally.size(self) -> Int { @raise + @call + @fold + @blank }

spec fn size_in_cell(index: Int, total: Total, holdings: [Holding], chart: Chart) -> Int {
  holdings.count(holding => holding.combo.cell().index() == index and total.has(holding, chart))
}

spec fn painted_in_cell(
  index: Int,
  paint: Paint,
  total: Total,
  holdings: [Holding],
  chart: Chart,
) -> Int {
  holdings.count(holding => {
    is_counted_here = holding.combo.cell().index() == index and total.has(holding, chart)
    is_counted_here and chart.paint_of(holding.combo) == paint
  })
}

// Shares a total out among the cells behind it, by the cells' indexes.
pub fn tally_by_cell(total: Total, holdings: [Holding], chart: Chart) -> List<Tally> {
  claim result.size == cell_count
  claim result.sum(cell => cell.size()) == size_of(total, holdings, chart)
  claim every index, cell in result { cell.size() == size_in_cell(index, total, holdings, chart) }

  // A cell's colors are those of its own combinations.
  claim every index, cell in result {
    cell.raise == painted_in_cell(index, :raise, total, holdings, chart)
      and cell.call == painted_in_cell(index, :call, total, holdings, chart)
      and cell.fold == painted_in_cell(index, :fold, total, holdings, chart)
  }

  var cells = List.filled(cell_count, Tally {})
  for holding in holdings {
    if total.has(holding, chart) {
      cells[holding.combo.cell().index()].add(chart.paint_of(holding.combo))
    }
  }

  cells
}

// No combination is under two best hands, or under none.
pub proof fn best_hands_add_up(scope: Scope, holdings: [Holding], chart: Chart) {
  claim Hand.all.sum(hand => size_of(Total { group: :hand(hand), scope }, holdings, chart))
    == size_of(Total { scope }, holdings, chart)

  if holdings.size > 0 {
    best_hands_add_up(scope, holdings[..holdings.size - 1], chart)
  }
}

// No combination is counted under two actions.
pub proof fn actions_add_up(group: Group, holdings: [Holding], chart: Chart) {
  claim actions.sum(scope => size_of(Total { group, scope }, holdings, chart))
    == size_of(Total { group, scope: :range }, holdings, chart)

  if holdings.size > 0 { actions_add_up(group, holdings[..holdings.size - 1], chart) }
}
