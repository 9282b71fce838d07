// Sharing a coast by a link, which has its code after the "#".
import browser
import router
import widgets/toasts
import ../rules/coast { Coast }
import ./shelf
import ./workshop

pub action share() {
  skip if running

  link = "{window.location.href.cut('#').0}#{workshop.coast.code()}"
  if await Clipboard.write(link) {
    toasts.show("Copied a link to this coast.", kind: :success)
  } else {
    toasts.show("This browser wouldn't copy the link.", kind: :error)
  }
}

live code = router.fragment()

task open_link {
  restart on @code

  if @code.is_empty() { return }
  if Coast.from_code(@code) is some(received) {
    workshop.open(shelf.receive(received))
  } else {
    toasts.show("That link doesn't hold a whole coast. It may have been cut short.", kind: :error)
  }

  // Otherwise a reload would open the link afresh, and leave the changed coast.
  router.replace("/")
}
