// Copies a link to the open study, visits the study in a link, and says whose study is open.
import browser
import router
import widgets/toasts
import ./felt
import ./links { address_of, read_link, write_link }
import ./session
import ./study { Study }

pub action copy_link() {
  skip if running

  (path, _) = router.url.cut('#')
  link = "{window.origin}{path}#{write_link(session.study.written())}"
  if await Clipboard.write(link) {
    toasts.show("Copied a link to this study.", kind: :success)
  } else {
    toasts.show(
      "This browser wouldn't copy the link. You can copy the ranges from Text.",
      kind: :error,
    )
  }
}

task follow_address {
  restart on router.fragment()

  // The page's own changes of address only follow the study that's already open.
  if router.arrival is :pushed | :replaced { return }

  if read_link(router.fragment()) is some(shared) {
    await visit_link(shared)
  } else {
    end_visit()
    if router.fragment() != "" {
      outcome = if session.save_state == :damaged { "" } else { ", so this is your own study" }
      toasts.show("That link is damaged{outcome}.", kind: :error)
    }
  }
}

// Back has to show the student's own study. A link in a new tab, or one that follows another visit,
// doesn't have that behind it in the browser's history, so it's put there.
fn visit_link(shared: Study) {
  comes_from_elsewhere = session.is_visiting or (router.arrival == :loaded and is_first_load())
  felt.pick_for_board()
  session.begin_visit(shared)
  if comes_from_elsewhere {
    // A test's tab can't go back to an entry that was made while its first page loaded.
    _ = await Window.next_frame()
    router.replace("/")
    router.step(address_of(session.study))
  }
}

// After a reload, or a return from another site, the browser's history is already in order.
fn is_first_load() -> Bool {
  load = window.performance.get_entries_by_type("navigation").first()
  load?.as<PerformanceNavigationTiming>()?.type is not some(:reload | :back_forward)
}

fn end_visit() {
  if session.is_visiting { felt.pick_for_board() }
  session.end_visit()
}

fn keep_as_mine() {
  session.keep_visit()
  router.replace("/")
}

fn back_to_mine() {
  end_visit()
  router.replace("/")
}

pub view VisitNotice() {
  <section class="alert primary notice visit" aria-label="Visit">
    <p role="status">"This isn't your saved study."</p>
    <button class="small" data-tip="Save this in place of your own" on.click={keep_as_mine()}>
      "Keep as mine"
    </button>
    <button class="small" on.click={back_to_mine()}>"Back to mine"</button>
  </section>
}

// It stays once the example has been changed, or the chart would jump between two clicks.
pub view DamagedSaveNotice() {
  live is_damaged = session.save_state == :damaged

  // A reload or Back may leave the page scrolled past it.
  task come_into_view {
    run while @is_damaged

    _ = await Window.next_frame()
    Window.scroll_into_view("damaged-save")
  }

  <section
    id="damaged-save"
    class="alert notice damaged"
    class.warning={@is_damaged}
    aria-label="Saved study"
  >
    <p role="status">
      if @is_damaged {
        "Your saved study couldn't be read. This is an example."
      } else {
        "This is now your own study."
      }
    </p>
  </section>
}
