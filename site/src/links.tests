import ./cards { Card }
import ./chart { Paint }
import ./combos { Cell, Combo }
import ./known { Zone }
import ./street { Plan }

// Links that people have already sent depend on this order.
test "a link has the raises, calls, folds, opponent and board" {
  written = Written {
    ranges: Flat(ChartText { raise: "QQ+, AKs", call: "JJ-99", fold: "7h2c" }),
    board: "Kh9h4s",
    opponent: "AsKd",
  }

  expect write_link(written) == "study=QQ+,AKs/JJ-99/7h2c/AsKd/Kh9h4s"
  expect read_link(write_link(written))?.written() == written
}

test "earlier streets come first in a link, and a gap keeps its place" {
  written = Written {
    plans: [
      WrittenPlan {
        stage: :preflop,
        followed: :both,
        ranges: Flat(ChartText { raise: "QQ+", call: "99", fold: "22" }),
      },
      WrittenPlan { stage: :turn, followed: :calls, ranges: Flat(ChartText { call: "AA" }) },
    ],
    ranges: Flat(ChartText { raise: "AA, 33" }),
    board: "Khxx4s",
  }

  expect write_link(written) == "study=preflop/both/QQ+/99/22/turn/calls//AA//AA,33////Khxx4s"
  expect read_link(write_link(written))?.written() == written
}

test "a link whose streets are out of order, misnamed or cut short is refused" {
  expect read_link("study=flop/both////turn/both////////") is not none
  damaged = each(
    "turn/both////flop/both////////",
    "flop/both////flop/both////////",
    "river/both////////",
    "flop/folds////////",
    "flop/both/ZZ///////",
    "flop/both/AA//",
    "flop/both/AA//////",
  )

  expect read_link("study={damaged}") is none
}

test "any study reads back from its link" (
  cells: List<(Cell, Paint)>,
  suits: List<(Combo, Paint)>,
  cards: List<(Zone, Card, Bool)>,
  preflop: Followed?,
  flop: Followed?,
  turn: Followed?,
) {
  var study = Study {}
  for (cell, paint) in cells { study.chart.paint(cell.combos(), paint) }

  // Each street has more of the suits painted than the one before it.
  for index, followed in [preflop, flop, turn] {
    for (combo, paint) in suits[..suits.size * index / 3] { study.chart.paint([combo], paint) }
    if followed is some(actions) {
      study.plans.push(Plan { stage: Stage.all[index], followed: actions, chart: study.chart })
    }
  }

  for (combo, paint) in suits { study.chart.paint([combo], paint) }
  for (zone, card, _) in cards { study.known.add(zone, card) }
  for (_, card, is_taken_back) in cards {
    if is_taken_back { study.known.remove(card) }
  }

  expect read_link(write_link(study.written())) == study
}
