import ./combos { Cell, Combo }
import ./helpers { known_of }

test "a study reads back as it was saved" (
  cells: List<(Cell, Paint)>,
  suits: List<(Combo, Paint)>,
) {
  var study = Study { known: known_of("2cAsTh", opponent: "7d") }
  for (cell, paint) in cells { study.chart.paint(cell.combos(), paint) }
  for (combo, paint) in suits { study.chart.paint([combo], paint) }
  expect json.try_decode<Study>(json.encode(study)) == study
}

test "a hand in two ranges takes the bolder action" {
  overlapping = Written { raise: "AA", call: "QQ+", fold: "JJ+" }
  expect overlapping.study()?.written() == Written { raise: "AA", call: "KK-QQ", fold: "JJ" }
}
