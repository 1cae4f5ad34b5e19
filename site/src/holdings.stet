// Expands the chart into the combinations that the known cards leave, and says what each one holds.
import ./combos { Combo, all_combos }
import ./draws { Draw, find_draws, has_draw }
import ./hands { Hand, Strength, best_hand }
import ./known { Known }
import ./poker

// How a combination stands against the opponent's cards, with no more to come.
pub table Standing | label: Str {
  ahead            | "Ahead"
  tied             | "Tied"
  behind           | "Behind"
}

pub data Holding {
  combo: Combo,
  hand: Hand,
  strength: Strength,
  draws: List<Draw>,
  standing: Standing?,
}

pub fn remaining_combos(known: Known) -> List<Combo> {
  claim every combo: Combo {
    result.has(combo)
      == every card in known.board() + known.opponent { card != combo.high and card != combo.low }
  }

  claim every i in 1..result.size { result[i - 1].id() < result[i].id() }
  claim if known.board().is_empty() and known.opponent.is_empty() { result.size == 1326 }

  all_combos().filter(combo => not known.blocks(combo))
}

spec fn is_standing_of(standing: Standing?, combo: Combo, known: Known) -> Bool {
  if known.board().size < 3 or known.opponent.size < 2 { return standing is none }

  ours = poker.value(combo.and_board(known.board()))
  theirs = poker.value(known.opponent + known.board())
  standing is not none
    and (standing == :ahead) == ours.beats(theirs)
    and (standing == :behind) == theirs.beats(ours)
}

pub fn find_holdings(known: Known) -> List<Holding> {
  claim result.map(holding => holding.combo) == remaining_combos(known)
  claim every holding in result { holding.hand == best_hand(holding.combo, known.board()) }
  claim every holding in result { holding.strength == holding.hand.strength(known.board()) }
  claim every holding in result {
    every draw: Draw {
      holding.draws.has(draw) == has_draw(holding.combo, known.board(), draw)
    }
  }

  claim every holding in result { is_standing_of(holding.standing, holding.combo, known) }

  board = known.board()
  strengths = Hand.all.map(hand => hand.strength(board))
  to_beat = opponent_value(known)
  remaining_combos(known).map(combo => {
    hand = best_hand(combo, board)
    Holding {
      combo,
      hand,
      strength: strengths[Int(hand)],
      draws: find_draws(combo, board),
      standing: to_beat.map(theirs => standing(poker.value(combo.and_board(board)), theirs)),
    }
  })
}

// It's none until there's a flop, and the opponent has both cards.
pub fn opponent_value(known: Known) -> poker.Value? {
  if not known.has_flop() or not known.is_full(:opponent) { return none }
  poker.value(known.opponent + known.board())
}

fn standing(ours: poker.Value, theirs: poker.Value) -> Standing {
  if ours.beats(theirs) { :ahead } else if theirs.beats(ours) { :behind } else { :tied }
}
