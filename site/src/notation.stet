// Ranges as poker tools write them, such as "TT+, AQs+, A5s-A2s, KQ, 9h8h".
import ./cards { ace, read_cards, read_rank }
import ./combos { Cell, Combo, all_cells }

pub data UnknownHand { word: Text }

// The same combination may be listed more than once.
pub fn read_range(text: Str) -> List<Combo> {
  var combos = List<Combo>()
  for word in text.replace(",", " ").words() {
    combos.append(read_word(word) else fail UnknownHand { word })
  }

  combos
}

fn read_word(word: Str) -> List<Combo>? {
  if read_cards(word) is some([a, b]) { return [try Combo.from_cards(a, b)] }

  cells = if word.strip_suffix("+") is some(name) {
    (try read_cells(name)).flat_map(cell => cells_from(cell, to: end_of_plus(cell)))
  } else if word.cut('-') is (first, some(last)) {
    try read_span(first, last)
  } else {
    try read_cells(word)
  }

  cells.flat_map(cell => cell.combos())
}

// "AK" stands for both "AKs" and "AKo".
fn read_cells(name: Str) -> List<Cell>? {
  [first, second, ..] = name.bytes else return none
  (a, b) = (try read_rank(first), try read_rank(second))
  suited = Cell.of_ranks(max(a, b), min(a, b), true)
  offsuit = Cell.of_ranks(max(a, b), min(a, b), false)
  match name[2..].lower_ascii() {
    "" => if a == b { [offsuit] } else { [suited, offsuit] }
    "s" if a != b => [suited]
    "o" if a != b => [offsuit]
    else => none
  }
}

// The two ends share their high card, as in "A5s-A2s", or their gap, as in "T9s-65s" and "99-22".
fn read_span(first: Str, last: Str) -> List<Cell>? {
  (starts, ends) = (try read_cells(first), try read_cells(last))
  if starts.map(cell => cell.shape()) != ends.map(cell => cell.shape()) { return none }

  var cells = List<Cell>()
  for i, start in starts {
    end = ends[i]
    if start.high() != end.high() and gap(start) != gap(end) { return none }
    cells.append(cells_from(start, to: end))
  }

  cells
}

fn gap(cell: Cell) -> Int { cell.high() - cell.low() }

fn cells_from(from: Cell, to: Cell) -> List<Cell> {
  all_cells.filter(cell => {
    is_in_line = if from.high() == to.high() {
      cell.high() == to.high()
    } else {
      gap(cell) == gap(to)
    }

    is_between = min(from.low(), to.low()) <= cell.low() <= max(from.low(), to.low())
    cell.shape() == to.shape() and is_in_line and is_between
  })
}

// Adjacent ranks rise together, so "76s+" ends at "AKs". Other tools may not read it so, and the
// page never writes it.
fn end_of_plus(cell: Cell) -> Cell {
  if gap(cell) == 1 { return Cell.of_ranks(ace, ace - 1, cell.shape() == :suited) }
  top_of_line(cell)
}

// A pair rises to aces, and a kicker to just below its high card.
fn top_of_line(cell: Cell) -> Cell {
  if cell.shape() == :pair { return Cell.of_ranks(ace, ace, false) }
  Cell.of_ranks(cell.high(), cell.high() - 1, cell.shape() == :suited)
}

// Whole cells come first, joined into runs, and then the combinations that are left over.
pub fn write_range(is_included: fn(Combo) -> Bool) -> Text {
  var whole = List<Cell>(), loose = List<Combo>()
  for cell in all_cells.sorted_by(cell => (Int(cell.shape()), -cell.high(), -cell.low())) {
    combos = cell.combos()
    if combos.all(is_included) {
      whole.push(cell)
    } else {
      loose.append(combos.filter(is_included))
    }
  }

  (runs(whole).map(run => run.text()) + loose.map(combo => combo.code())).join(", ")
}

type Run { best: Cell, worst: Cell }

fn runs(sorted: [Cell]) -> List<Run> {
  var found = List<Run>()
  for cell in sorted {
    if found.last() is some(run) and run.leads_to(cell) {
      found[found.size - 1].worst = cell
    } else {
      found.push(Run { best: cell, worst: cell })
    }
  }

  found
}

fn Run.leads_to(self, cell: Cell) -> Bool {
  top_of_line(cell) == top_of_line(@worst) and cell.low() == @worst.low() - 1
}

fn Run.text(self) -> Text {
  if @best == @worst { return @best.name() }
  if @best == top_of_line(@best) { "{@worst.name()}+" } else { "{@best.name()}-{@worst.name()}" }
}
