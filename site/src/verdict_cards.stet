// A card for each action, which says how strong its hands are.
import icons { Icon }
import ./hands { one_card_threat }
import ./session
import ./spotlight { Figure }
import ./totals { Scope, Total, actions, tally }
import ./verdict { Band, judge }
import ./wording { group_label }

pub view VerdictCards() {
  <section class="verdicts" aria-label="What each action holds">
    if session.known.has_flop() {
      for scope in actions { <VerdictCard scope={scope}/> }
      if one_card_threat(session.known.board()) is some(threat) {
        <p class="note">
          "One card makes a {threat.label} here, so lesser hands count a step weaker."
        </p>
      }
    } else if session.study.plans.get(session.street_index)?.stage == :preflop {
      <p class="note panel">"Open a later street to see which actions hold only weak hands."</p>
    } else {
      <p class="note panel">"Pick or deal a flop to see which actions hold only weak hands."</p>
    }
  </section>
}

view VerdictCard(scope: Scope) {
  live found = judge(scope, session.holdings, session.street)
  live counts =
    Band.all.map(band => tally(band.group, session.holdings, session.street).count(scope))
  live is_exposed = @found.exposes(scope)

  <article class="panel paint-{scope.name}" class.exposed={@is_exposed}>
    <h2>
      <Figure total={Total { scope }} count={@counts.sum()}>
        <span class="swatch"></span>{scope.label}
      </Figure>
    </h2>
    <p class="verdict">
      if @is_exposed { <Icon name={icons.triangle_alert}/> }
      {@found.label}
    </p>
    <div class="bands">
      for band in Band.all {
        <i class="band-{band.name}" style.flex-grow={@counts[Int(band)]}></i>
      }
    </div>
    for band in Band.all {
      <Figure total={Total { group: band.group, scope }} count={@counts[Int(band)]}>
        <span class="dot band-{band.name}"></span>
        {group_label(band.group, session.known.board())}
      </Figure>
    }
  </article>
}
