// Copies a link to the open study, and opens the study in a link.
import browser
import router
import widgets/toasts
import ./felt
import ./links { read_link, write_link }
import ./session

pub action copy_link() {
  skip if running

  (path, _) = router.url.cut('#')
  link = "{window.origin}{path}#{write_link(session.written())}"
  if await Clipboard.write(link) {
    toasts.show("Copied a link to this study.", kind: :success)
  } else {
    toasts.show(
      "This browser wouldn't copy the link. You can copy the ranges from Text.",
      kind: :error,
    )
  }
}

task follow_address {
  restart on router.fragment()

  felt.pick_for_board()
  if read_link(router.fragment()) is some(shared) {
    session.visit(shared)
    toasts.show("This is a shared study. Your own is kept until you change this one.")
  } else {
    session.end_visit()
    if router.fragment() != "" {
      toasts.show("That link is damaged, so this is your own study.", kind: :error)
    }
  }
}
