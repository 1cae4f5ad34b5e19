import ./helpers { chart_of, combo_of }

fn marks_after(earlier: List<Plan>, chart: Chart) -> List<Mark> {
  ["AsAh", "KsKh", "QsQh", "JsJh"].map(code => Street { earlier, chart }.mark_of(combo_of(code)))
}

fn plan_of(stage: Stage, followed: Followed) -> Plan {
  Plan { stage, followed, chart: chart_of("AA", "KK", "QQ") }
}

expect marks_after([], chart_of("AA", "KK", "QQ")) == [:raise, :call, :fold, :blank]
expect marks_after([plan_of(:flop, :raises)], Chart()) == [:undecided, :out, :out, :out]
expect marks_after([plan_of(:flop, :calls)], Chart()) == [:out, :undecided, :out, :out]
expect marks_after([plan_of(:flop, :both)], chart_of("KK-JJ")) == [:undecided, :raise, :out, :out]

test "a combination has to be followed on every earlier street, and not just the latest" {
  earlier = [plan_of(:preflop, :calls), plan_of(:flop, :both)]
  expect marks_after(earlier, chart_of("JJ+")) == [:out, :raise, :out, :out]
}
