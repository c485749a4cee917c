// Copying a link to the experiment, and opening one.
import browser
import router
import widgets/toasts
import ./rules/link
import ./session

task open_link {
  text = router.query("replay") else return
  if link.decode(text) is some(experiment) {
    session.load(session.current_drill, experiment)
  } else {
    toasts.show("That link is damaged, so here's a fresh start.", kind: :warning)
  }
}

pub action copy_link() {
  skip if running

  text = link.encode(session.experiment) else {
    toasts.show(
      "A link can hold only {link.max_cues} commands. Try it on new disks.",
      kind: :warning,
    )
    return
  }

  if await Clipboard.write("{window.origin}{window.location.pathname}?replay={text}") {
    toasts.show("Copied a link to this moment.", kind: :success)
  } else {
    toasts.show("This browser wouldn't copy the link.", kind: :error)
  }
}
