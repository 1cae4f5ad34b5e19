// A study as the part of a link after the "#", such as "study=QQ+,AKs/JJ-99///Kh9h4s". Each earlier
// street puts five more parts in front of those, such as "preflop/both/QQ+/99/22/".
import format { Flat }
import ./chart_text { ChartText }
import ./street { Followed, Stage }
import ./study { Study, Written, WrittenPlan }

const prefix = "study="
const parts_per_street = 5

pub fn write_link(written: Written) -> Text {
  var parts = List<Text>()
  for plan in written.plans {
    parts.extend([plan.stage.name, plan.followed.name])
    parts.append(range_parts(plan.ranges.value))
  }

  parts.append(range_parts(written.ranges.value))
  parts.extend([written.opponent, written.board])
  prefix + parts.join("/").replace(" ", "")
}

fn range_parts(ranges: ChartText) -> List<Text> { [ranges.raise, ranges.call, ranges.fold] }

// Where a study can be visited. In a hole, the link's slashes and commas would be escaped.
pub fn address_of(study: Study) -> Href {
  Href.on_this_site("/#{write_link(study.written())}") else panic("a link is always on this site")
}

pub fn read_link(fragment: Str) -> Study? {
  parts = (try fragment.strip_prefix(prefix)).split('/').list()
  streets = parts.chunks(parts_per_street).list()
  [raise, call, fold, opponent, board] = try streets.last() else return none
  var plans = List<WrittenPlan>()
  for earlier in streets[..streets.size - 1] { plans.push(try read_plan(earlier)) }

  Written { ranges: Flat(ChartText { raise, call, fold }), board, opponent, plans }.study()
}

fn read_plan(parts: [Str]) -> WrittenPlan? {
  [stage, followed, raise, call, fold] = parts else return none
  WrittenPlan {
    stage: try Stage.from_name(stage),
    followed: try Followed.from_name(followed),
    ranges: Flat(ChartText { raise, call, fold }),
  }
}
