// The painted chart. Each combination has its own paint, so that a player can raise a cell's flush
// draw and fold its other suits.
import ./combos { Combo, id_limit }

pub table Paint | label: Str {
  raise         | "Raise"
  call          | "Call"
  fold          | "Fold"
  blank         | "Unpainted"
}

pub type Chart { paints: List<Paint> } where paints.size == id_limit

pub fn Chart.new() -> Chart { Chart { paints: List.filled(id_limit, Paint.blank) } }

pub fn Chart.paint_of(self, combo: Combo) -> Paint { @paints[combo.id()] }

pub fn Chart.paint(edit self, combos: [Combo], paint: Paint) {
  // The paint covers those combinations, and spills onto no other.
  claim every combo: Combo {
    @paint_of(combo) == if combos.has(combo) { paint } else { old @paint_of(combo) }
  }

  for combo in combos { @paints[combo.id()] = paint }
}

// Makes the same changes here as turned `before` into `after`.
pub fn Chart.copy_changes(edit self, before: Chart, after: Chart) {
  claim every combo: Combo {
    is_changed = after.paint_of(combo) != before.paint_of(combo)
    @paint_of(combo) == if is_changed { after.paint_of(combo) } else { old @paint_of(combo) }
  }

  for id, paint in after.paints {
    if paint != before.paints[id] { @paints[id] = paint }
  }
}
