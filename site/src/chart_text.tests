test "a hand in two ranges takes the bolder action" {
  overlapping = ChartText { raise: "AA", call: "QQ+", fold: "JJ+" }
  expect read_chart(overlapping).map(chart => write_chart(chart))
    == ChartText { raise: "AA", call: "KK-QQ", fold: "JJ" }
}
