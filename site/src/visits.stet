// Begins and ends visits as the address changes, and keeps the browser's history in order.
import browser
import router
import widgets/toasts
import ./links { address_of, read_link }
import ./opening
import ./session
import ./study { Study }

task follow_address {
  restart on router.fragment()

  // The page's own changes of address only follow the study that's already open.
  if router.arrival is :pushed | :replaced { return }

  if read_link(router.fragment()) is some(shared) {
    await visit_link(shared)
  } else {
    opening.back_to_mine()
    if router.fragment() != "" {
      outcome = if session.save_state == :damaged { "" } else { ", so this is your own study" }
      toasts.show("That link is damaged{outcome}.", kind: :error)
    }
  }
}

// Back has to show the student's own study. A link in a new tab, or one that follows another visit,
// doesn't have that behind it in the browser's history, so it's put there.
fn visit_link(shared: Study) {
  comes_from_elsewhere = session.is_visiting or (router.arrival == :loaded and is_first_load())
  opening.open_link(shared)
  if comes_from_elsewhere {
    // A test's tab can't go back to an entry that was made while its first page loaded.
    _ = await Window.next_frame()
    router.replace("/")
    router.step(address_of(session.study))
  }
}

// After a reload, or a return from another site, the browser's history is already in order.
fn is_first_load() -> Bool {
  load = window.performance.get_entries_by_type("navigation").first()
  load?.as<PerformanceNavigationTiming>()?.type is not some(:reload | :back_forward)
}

pub fn keep_as_mine() {
  opening.keep_as_mine()
  router.replace("/")
}

pub fn back_to_mine() {
  opening.back_to_mine()
  router.replace("/")
}
