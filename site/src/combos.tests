fn codes(cell: Cell) -> Text { cell.combos().map(combo => combo.code()).join(" ") }

expect [0, 1, 13, 14, 168].map(index => all_cells[index].name()) == ["AA", "AKs", "AKo", "KK", "22"]
expect codes(Cell.at(0)) == "AsAh AsAd AsAc AhAd AhAc AdAc"
expect codes(Cell.at(1)) == "AsKs AhKh AdKd AcKc"

test "a pair has 6 combinations, a suited hand 4 and an offsuit hand 12" {
  for cell in all_cells {
    expect cell.combos().size == match cell.shape() {
      :pair => 6
      :suited => 4
      :offsuit => 12
    }
  }
}

test "the cells hold each of the 1,326 combinations once" {
  expanded = all_cells.flat_map(cell => cell.combos())
  expect Set.of(expanded).size == 1326
  expect expanded.sorted_by(combo => combo.id()) == all_combos()
}

test "two cards make the same combination in either order" (a: Card, b: Card) {
  expect Combo.from_cards(a, b) == Combo.from_cards(b, a)
  expect (Combo.from_cards(a, b) is none) == (a == b)
}
