test "each key moves its own way, and stops at the chart's edge" {
  keys = ["ArrowUp", "ArrowDown", "ArrowLeft", "ArrowRight", "Home", "End", "Tab"]
  (from, reached) = each(
    (0, "AA AKo AA AKs AA A2s"),
    (28, "KQs QJo KQo QJs AQo Q2s"),
    (168, "32s 22 32o 22 A2o 22"),
  )
  expect keys.filter_map(key => cell_after_key(Cell.at(from), key)?.name()).join(" ") == reached
}
