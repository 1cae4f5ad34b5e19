import ./chart { Chart }
import ./combos { all_cells }
import ./helpers { chart_of, combo_of, known_of }
import ./street { Plan }

test "the whole chart on a dry flop, counted by hand" {
  found = find_holdings(known_of("Ks7d2c"))
  counts = Hand.all.map(hand => (hand, tally(:hand(hand), found, Street {}).count(:chart)))
  expect counts.filter(((_, count)) => count > 0) == [
    (:set, 3 * 3),
    (:two_pair, 3 * 9),
    (:overpair, 6),
    (:top_pair, 3 * 40),
    (:second_pair, 3 * 40 + 5 * 6),
    (:low_pair, 3 * 40 + 4 * 6),
    (:ace_high, 4 * 36),
    (:miss, 36 * 16),
  ]
}

test "a total takes only its own paint, and lights only its own cells" {
  found = find_holdings(known_of("Ks7d2c"))
  var chart = Chart()
  chart.paint(combo_of("KsKh").cell().combos() + [combo_of("7s7h")], :raise)
  chart.paint(combo_of("2s2h").cell().combos(), :call)
  expect tally(:hand(:set), found, Street { chart }) == Tally { raise: 4, call: 3, blank: 2 }

  cells = tally_by_cell(Total { group: :hand(:set), scope: :raise }, found, Street { chart })
  lit = all_cells.filter(cell => cells[cell.index()] != Tally {})
  expect lit.map(cell => "{cell.name()} {cells[cell.index()].raise}") == ["KK 3", "77 1"]
}

test "a later street's range is all that arrive, and its chart is still everything" {
  earlier = [Plan { stage: :preflop, followed: :both, chart: chart_of("AA", "KK", "77") }]
  street = Street { earlier, chart: chart_of("KK, 77, 22") }
  found = find_holdings(known_of("Ks7d2c"))
  all = tally(:everything, found, street)
  expect all == Tally { raise: 3, undecided: 6, out: 1167 }
  expect all.count(:range) == 9 and all.count(:chart) == 1176
  expect tally(:hand(:set), found, street) == Tally { raise: 3, out: 6 }
}
