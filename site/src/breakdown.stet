// The tables of best hands, draws and standings.
import fields
import extra/data_table
import ./draws { Draw }
import ./hands { Hand }
import ./holdings { Standing, opponent_value }
import ./paint_bar { PaintBar }
import ./session
import ./spotlight { Figure }
import ./totals { Group, Scope, Tally, Total, tally }
import ./wording { group_label, percent }

pub view Breakdown() {
  live hands = possible(Hand.all.map(hand => Group.hand(hand)))
  live draws = possible(Draw.all.map(draw => Group.draw(draw)))

  if opponent_value(session.known) is some(theirs) {
    <section class="panel standings">
      <Totals
        title="Against the opponent"
        groups={Standing.all.map(standing => Group.standing(standing))}
      />
      <p>
        "The opponent's best hand: {theirs.category.label}. Cards still to come aren't counted."
      </p>
    </section>
  }
  <section class="panel hands">
    <Totals title="Best hand" groups={@hands + [Group.everything]}/>
    <p>
      "Each combination is in exactly one row. "
      if session.street.is_first() {
        "Range is what's painted, and Chart is everything."
      } else {
        "Range is all that arrive, painted or not, and Chart is everything."
      }
    </p>
  </section>
  <section class="panel draws">
    if @draws.is_empty() {
      <p>
        if session.known.board().size is 3..=4 {
          "No hand has a draw on this board."
        } else {
          "Draws are counted on the flop and the turn."
        }
      </p>
    } else {
      <Totals title="Draws" groups={@draws}/>
      <p>"Draws are tallied separately. A combination can have several, and a pair as well."</p>
    }
  </section>
}

// This goes by the whole chart, so that rows don't come and go while someone paints.
fn possible(groups: [Group]) -> List<Group> {
  groups.filter(group => session.holdings.any(holding => group.has(holding)))
}

// `index` is the row's position among the table's groups.
data Row { index: Int, label: Text, tally: Tally }
Row is fields.Fields

fn count_rows(groups: [Group]) -> List<Row> {
  List.filled_by(groups.size, index => Row {
    index,
    label: group_label(groups[index], session.known.board()),
    tally: tally(groups[index], session.holdings, session.street),
  })
}

// The rows are in the order of the hands' ranks, which no other order would improve.
fn columns(title: Str) -> List<data_table.Column> {
  counts = Scope.all.map(
    scope => data_table.column(scope.name, scope.label, numeric: true, has_data: false)
  )
  [
    data_table.column("label", title, sortable: false),
    data_table.column("share", "Share of range", has_data: false),
  ] + counts
}

view Totals(title: Str, groups: List<Group>) {
  live table = data_table.table(count_rows(groups), row => row.label, columns(title))
  live range_size = tally(:everything, session.holdings, session.street).count(:range)

  <data_table.Table table={@table} label={title} cards={false} class="totals">
    view cell(row, field) {
      group = groups.get(row.index) else return
      if Scope.from_name(field) is some(scope) {
        <Figure total={Total { group, scope }} count={row.tally.count(scope)}/>
      } else if field == "share" {
        <span class="share">
          <span class="track"><PaintBar tally={row.tally} whole={@range_size}/></span>
          <small>{percent(row.tally.count(:range), @range_size)}</small>
        </span>
      } else {
        <span class="name"><StrengthDot group={group}/>{row.label}</span>
      }
    }
  </data_table.Table>
}

view StrengthDot(group: Group) {
  if group is :hand(hand) and session.known.has_flop() {
    strength = hand.strength(session.known.board())
    <span class="dot band-{strength.name}" role="img" aria-label={strength.label}></span>
  }
}
