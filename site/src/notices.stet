// The notices that say whose study is open.
import ./session
import ./visits

pub view VisitNotice() {
  <section class="alert primary notice visit" aria-label="Visit">
    <p role="status">"This isn't your saved study."</p>
    <button
      class="small"
      data-tip="Save this in place of your own"
      on.click={visits.keep_as_mine()}
    >
      "Keep as mine"
    </button>
    <button class="small" on.click={visits.back_to_mine()}>"Back to mine"</button>
  </section>
}

// It stays once the example has been changed, or the chart would jump between two clicks.
pub view DamagedSaveNotice() {
  live is_damaged = session.save_state == :damaged

  // A reload or Back may leave the page scrolled past it.
  task come_into_view {
    run while @is_damaged

    _ = await Window.next_frame()
    Window.scroll_into_view("damaged-save")
  }

  <section
    id="damaged-save"
    class="alert notice damaged"
    class.warning={@is_damaged}
    aria-label="Saved study"
  >
    <p role="status">
      if @is_damaged {
        "Your saved study couldn't be read. This is an example."
      } else {
        "This is now your own study."
      }
    </p>
  </section>
}
