// The two-card combinations, and the cells of the chart that they fall in.
import ./cards { Card, Rank, ace, deck_size, rank_letter }

pub const chart_side = 13
pub const cell_count = chart_side * chart_side

// The higher card comes first, so that two cards make only one Combo.
pub data Combo { high: Card, low: Card } where low.index() < high.index()

// Returns none if the two cards are the same one.
pub fn Combo.from_cards(a: Card, b: Card) -> Combo? {
  if a.index() > b.index() { return Combo { high: a, low: b } }
  if b.index() > a.index() { return Combo { high: b, low: a } }
  none
}

pub const id_limit = deck_size * deck_size

pub type ComboId = Int where 0 <= it < id_limit

// No two combinations share an id, though some ids belong to none.
pub fn Combo.id(self) -> ComboId { @high.index() * deck_size + @low.index() }

pub fn Combo.and_board(self, board: [Card]) -> List<Card> {
  // The claims about hands and draws all start from these cards.
  claim result.size == board.size + 2 and result[2..] == board
  claim result[0] == @high and result[1] == @low

  [@high, @low] + board
}

pub fn Combo.code(self) -> Text { @high.code() + @low.code() }

spec fn lists_ids_below(combos: [Combo], limit: Int) -> Bool {
  every combo: Combo { combos.has(combo) == (combo.id() < limit) }
}

pub fn all_combos() -> List<Combo> {
  claim result.size == 1326
  claim every combo: Combo { result.has(combo) }

  // The ids rise, so no combination is listed twice.
  claim every i in 1..result.size { result[i - 1].id() < result[i].id() }

  var combos = List<Combo>()
  for high in 0..deck_size {
    invariant 2 * combos.size == high * (high - 1)

    for low in 0..high {
      invariant lists_ids_below(combos, high * deck_size + low)

      combos.push(Combo { high: Card.at(high), low: Card.at(low) })
    }
  }

  combos
}

pub type Line = Int where 0 <= it < chart_side
pub type CellIndex = Int where 0 <= it < cell_count

// Aces are in the first row and column. The pairs run down the diagonal, with the suited hands
// above it and the offsuit ones below.
pub data Cell { row: Line, column: Line }

pub table Shape | suffix: Str {
  pair          | ""
  suited        | "s"
  offsuit       | "o"
}

pub const all_cells: List<Cell> = List.filled_by(cell_count, index => Cell.at(index))

pub fn Cell.at(index: CellIndex) -> Cell {
  claim result.index() == index

  Cell { row: index / chart_side, column: index % chart_side }
}

pub fn Cell.of_ranks(high: Rank, low: Rank, is_suited: Bool) -> Cell {
  if is_suited { return Cell { row: ace - high, column: ace - low } }
  Cell { row: ace - low, column: ace - high }
}

pub fn Cell.index(self) -> CellIndex { @row * chart_side + @column }
pub fn Cell.high(self) -> Rank { ace - min(@row, @column) }
pub fn Cell.low(self) -> Rank { ace - max(@row, @column) }

pub fn Cell.shape(self) -> Shape {
  if @row == @column { :pair } else if @row < @column { :suited } else { :offsuit }
}

// Such as "QQ", "AKs" or "T9o".
pub fn Cell.name(self) -> Text {
  "{rank_letter(@high())}{rank_letter(@low())}{@shape().suffix}"
}

pub fn Combo.cell(self) -> Cell {
  claim result.high() == @high.rank and result.low() == @low.rank
  claim (result.shape() == :suited) == (@high.suit == @low.suit)

  Cell.of_ranks(@high.rank, @low.rank, @high.suit == @low.suit)
}

pub fn Cell.combos(self) -> List<Combo> {
  claim every combo: Combo { result.has(combo) == (combo.cell() == self) }

  var combos = List<Combo>()
  for high_suit in reverse cards.Suit.all {
    for low_suit in reverse cards.Suit.all {
      (high, low) = (Card { rank: @high(), suit: high_suit }, Card { rank: @low(), suit: low_suit })
      if low.index() < high.index() and (high_suit == low_suit) == (@shape() == :suited) {
        combos.push(Combo { high, low })
      }
    }
  }

  combos
}
