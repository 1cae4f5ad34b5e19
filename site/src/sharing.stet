// Copies a link to the open study.
import browser
import router
import widgets/toasts
import ./links { write_link }
import ./session

pub action copy_link() {
  skip if running

  (path, _) = router.url.cut('#')
  link = "{window.origin}{path}#{write_link(session.study.written())}"
  if await Clipboard.write(link) {
    toasts.show("Copied a link to this study.", kind: :success)
  } else {
    toasts.show(
      "This browser wouldn't copy the link. You can copy the ranges from Text.",
      kind: :error,
    )
  }
}
