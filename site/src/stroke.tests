fn crossed(from: Point, to: Point) -> Text {
  cells_between(from, to).map(cell => cell.name()).join(" ")
}

expect crossed(Point { x: 0.5, y: 0.5 }, Point { x: 3.5, y: 3.5 }) == "AA KK QQ JJ"
expect crossed(Point { x: 11.5, y: 0.5 }, Point { x: 20.0, y: 0.5 }) == "A3s A2s"
expect crossed(Point { x: -0.5, y: 0.5 }, Point { x: -0.5, y: 9.0 }) == ""
