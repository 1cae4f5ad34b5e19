import ./combos { all_combos }
import ./helpers { combo_of }

test "one suit of a cell can have its own paint" {
  suited = combo_of("AsKs").cell().combos()
  var chart = Chart()
  chart.paint(suited, :call)
  chart.paint([combo_of("AhKh")], :raise)
  expect suited.map(combo => chart.paint_of(combo)) == [:call, :raise, :call, :call]
  expect all_combos().count(combo => chart.paint_of(combo) == :blank) == 1322
}
