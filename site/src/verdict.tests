import ./chart { Chart }
import ./helpers { combo_of, known_of }
import ./holdings { find_holdings }

fn verdict_on_calling(combos: Str) -> Verdict {
  var chart = Chart()
  chart.paint([combo_of("2s2h"), combo_of("4s3s")], :raise)
  chart.paint(combos.words().list().map(text => combo_of(text)), :call)
  judge(:call, find_holdings(known_of("Ks7d2c")), Street { chart })
}

expect verdict_on_calling("") == :no_hands
expect verdict_on_calling("AsQs 3s3h") == :only_weak
expect verdict_on_calling("AsQs 8s7s") == :capped
expect verdict_on_calling("AsQs AhKh") == :mixed
expect verdict_on_calling("AhKh 7s7h") == :only_strong

test "a strong hand that the board blocks doesn't save an action" {
  expect verdict_on_calling("AsQs KsKh") == :only_weak
  expect verdict_on_calling("KsKh") == :no_hands
}
