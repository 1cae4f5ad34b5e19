import ./cards { Card }
import ./chart { Paint }
import ./combos { Cell, Combo }
import ./known { Zone }

// Links that people have already sent depend on this order.
test "a link has the raises, calls, folds, opponent and board" {
  written = Written {
    raise: "QQ+, AKs",
    call: "JJ-99",
    fold: "7h2c",
    board: "Kh9h4s",
    opponent: "AsKd",
  }

  expect write_link(written) == "study=QQ+,AKs/JJ-99/7h2c/AsKd/Kh9h4s"
  expect read_link(write_link(written))?.written() == written
}

test "any study reads back from its link" (
  cells: List<(Cell, Paint)>,
  suits: List<(Combo, Paint)>,
  cards: List<(Zone, Card, Bool)>,
) {
  var study = Study {}
  for (cell, paint) in cells { study.chart.paint(cell.combos(), paint) }
  for (combo, paint) in suits { study.chart.paint([combo], paint) }
  for (zone, card, _) in cards { study.known.add(zone, card) }
  for (_, card, is_taken_back) in cards {
    if is_taken_back { study.known.remove(card) }
  }

  expect read_link(write_link(study.written())) == study
}
