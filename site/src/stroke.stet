// Where a pointer is on the chart, and which cells it has crossed.
import ./combos { Cell, Line }

// Measured in cells, from the chart's top left corner.
pub data Point { x: F64, y: F64 }

pub fn Point.cell(self) -> Cell? {
  Cell { row: try Line.of(try @y.floor().to_int()), column: try Line.of(try @x.floor().to_int()) }
}

const samples_per_cell = 4.0

// A quick drag reports only a few points, so the cells between them have to be filled in.
pub fn cells_between(from: Point, to: Point) -> List<Cell> {
  (across, down) = (to.x - from.x, to.y - from.y)
  steps = (max(across.abs(), down.abs()) * samples_per_cell).to_int_clamped(1, 1000)
  var cells = List<Cell>()
  for step in 0..=steps {
    part = F64(step) / F64(steps)
    point = Point { x: from.x + across * part, y: from.y + down * part }
    if point.cell() is some(cell) and not cells.has(cell) { cells.push(cell) }
  }

  cells
}
