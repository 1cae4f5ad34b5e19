// Everything that a student sets up, and the form in which it's saved.
import json { Json }
import ./cards { read_cards, read_places, write_cards, write_places }
import ./chart { Chart, Paint }
import ./known { Known }
import ./notation { read_range, write_range }

pub data Study { chart: Chart = Chart(), known: Known = Known() }

pub data Written {
  raise: Text = "",
  call: Text = "",
  fold: Text = "",
  board: Text = "",
  opponent: Text = "",
}

pub fn Study.written(self) -> Written {
  Written {
    raise: @range_text(:raise),
    call: @range_text(:call),
    fold: @range_text(:fold),
    board: write_places(@known.places[..@known.reach()]),
    opponent: write_cards(@known.opponent),
  }
}

fn Study.range_text(self, paint: Paint) -> Text {
  write_range(combo => @chart.paint_of(combo) == paint)
}

// A hand that's in two ranges takes the bolder action. It's none if any part can't be read.
pub fn Written.study(self) -> Study? {
  var chart = Chart()
  for (text, paint) in [(@fold, Paint.fold), (@call, Paint.call), (@raise, Paint.raise)] {
    combos = read_range(text) catch _ { return none }
    chart.paint(combos, paint)
  }

  Study { chart, known: try Known.from_cards(try read_places(@board), try read_cards(@opponent)) }
}

pub Study is Json

pub Study is StandIn {
  fn stand_in(self) -> Written { @written() }
  fn from_stand_in(take written: Written) -> Study? { written.study() }
}
