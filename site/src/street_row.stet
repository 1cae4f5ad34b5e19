// The row that opens a street, and the buttons that follow or drop one.
import widgets/tabs
import ./edits
import ./session
import ./street { Followed }
import ./study { Study }
import ./totals { range_size }

pub view StreetRow() {
  <tabs.Tabs
    id="streets"
    class="streets"
    aria-label="Streets"
    items={List.filled_by(session.study.last() + 1, index => index)}
    selected={session.street_index}
    on.select={session.open_street(value)}
  >
    view label(index) {
      // A tab outlasts its street until the row is drawn again.
      if index > session.study.last() { return }
      <span class="name">
        <b>{session.study.stage(index).label}</b>
        <span class="size">{range_size(session.study.street(index)).with_commas()}</span>
      </span>
      <small>
        if session.study.plans.get(index) is some(plan) {
          "follows {plan.followed.name}"
        } else {
          "last street"
        }
      </small>
    }
  </tabs.Tabs>
}

pub view FollowBar() {
  live followed = session.study.plans.get(session.street_index)?.followed
  live is_barred = @followed is none and not session.study.can_follow()

  <section class="follow" aria-label="Following">
    <b>"Follow"</b>
    <div class="segmented" role="group" aria-label="Actions to follow">
      for choice in Followed.all {
        <button
          class="small"
          aria-label="Follow {choice.name}"
          aria-pressed={@followed == choice}
          disabled={@is_barred}
          on.click={edits.follow(choice)}
        >
          {button_label(choice)}
        </button>
      }
    </div>
    <p>
      if @is_barred { {obstacle(session.study)} } else { "to the next street" }
    </p>
    <button
      class="ghost small"
      disabled={session.study.last() == 0}
      on.click={edits.drop_last_street()}
    >
      "Drop last street"
    </button>
  </section>
}

table button_label(followed: Followed) -> Str {
  :raises => "Raises"
  :calls  => "Calls"
  :both   => "Both"
}

// Why the last street can't be followed.
fn obstacle(study: Study) -> Text {
  stage = study.stage(study.last())
  if stage == :river { return "Nothing comes after the river." }
  if study.known.next_place(:board) < study.known.reach() { return "Fill the board's gap first." }
  "Pick or deal the {stage.name} first."
}
