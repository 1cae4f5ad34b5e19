// A chart as three ranges of text, which is how it's typed, saved and put in a link.
import ./chart { Chart, Paint }
import ./notation { read_range, write_range }

pub data ChartText { raise: Text = "", call: Text = "", fold: Text = "" }

pub fn write_chart(chart: Chart) -> ChartText {
  ChartText {
    raise: range_text(chart, :raise),
    call: range_text(chart, :call),
    fold: range_text(chart, :fold),
  }
}

fn range_text(chart: Chart, paint: Paint) -> Text {
  write_range(combo => chart.paint_of(combo) == paint)
}

// It's none if a range can't be read. A hand that's in two ranges takes the bolder action.
pub fn read_chart(text: ChartText) -> Chart? {
  var chart = Chart()
  for (range, paint) in [
    (text.fold, Paint.fold),
    (text.call, Paint.call),
    (text.raise, Paint.raise),
  ] {
    combos = read_range(range) catch _ { return none }
    chart.paint(combos, paint)
  }

  chart
}
