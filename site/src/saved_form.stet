// A study as text, which is how it's saved and what a link is made from.
part of study

import format { Flat }
import json { Json }
import ./cards { read_cards, write_cards }
import ./chart_text { ChartText, read_chart, write_chart }

// `ranges` are the last street's. They're flat in the JSON, so that what was saved before there
// were streets is one chart.
pub data Written {
  ranges: Flat<ChartText> = Flat(ChartText {}),
  board: Text = "",
  opponent: Text = "",
  plans: List<WrittenPlan> = [],
}

pub data WrittenPlan { stage: Stage, followed: Followed, ranges: Flat<ChartText> }

pub fn Study.written(self) -> Written {
  Written {
    ranges: Flat(write_chart(@chart)),
    board: board_text.write_saved_board(@known.dealt_places()),
    opponent: write_cards(@known.opponent),
    plans: @plans.map(plan => WrittenPlan {
      stage: plan.stage,
      followed: plan.followed,
      ranges: Flat(write_chart(plan.chart)),
    }),
  }
}

// It's none if any part can't be read, or if the streets are out of order.
pub fn Written.study(self) -> Study? {
  var plans = List<Plan>()
  for plan in @plans {
    chart = try read_chart(plan.ranges.value)
    plans.push(Plan { stage: plan.stage, followed: plan.followed, chart })
  }

  if not are_in_order(plans) { return none }
  known = try Known.from_cards(try board_text.read_saved_board(@board), try read_cards(@opponent))
  Study { plans, chart: try read_chart(@ranges.value), known }
}

pub Study is Json

pub Study is StandIn {
  fn stand_in(self) -> Written { @written() }
  fn from_stand_in(take written: Written) -> Study? { written.study() }
}
