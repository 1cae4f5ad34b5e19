fn crossed(from: Point, to: Point) -> Text {
  cells_between(from, to).map(cell => cell.name()).join(" ")
}

expect crossed(Point { x: 0.5, y: 0.5 }, Point { x: 3.5, y: 3.5 }) == "AA KK QQ JJ"
expect crossed(Point { x: 11.5, y: 0.5 }, Point { x: 20.0, y: 0.5 }) == "A3s A2s"
expect crossed(Point { x: -0.5, y: 0.5 }, Point { x: -0.5, y: 9.0 }) == ""

test "each key moves its own way, and stops at the chart's edge" {
  keys = ["ArrowUp", "ArrowDown", "ArrowLeft", "ArrowRight", "Home", "End", "Tab"]
  (from, reached) = each(
    (0, "AA AKo AA AKs AA A2s"),
    (28, "KQs QJo KQo QJs AQo Q2s"),
    (168, "32s 22 32o 22 A2o 22"),
  )
  expect keys.filter_map(key => cell_after_key(Cell.at(from), key)?.name()).join(" ") == reached
}
