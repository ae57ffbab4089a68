// The frame that every form shares. A click outside doesn't close it, so half an entry isn't lost.
import widgets/dialog
import widgets/toasts
import ../store

pub view FormDialog(title: Str, children: view(), on.close) {
  <dialog.AlertDialog aria-label={title} on.close={on.close()}>
    <h2>{title}</h2>
    children()
  </dialog.AlertDialog>
  <CloseIfReplaced on.close={on.close()}/>
}

// This is drawn for as long as a form is open, so that it can't be saved into another plan. The
// message stays, since whoever replaced the plan is looking at another tab.
pub view CloseIfReplaced(on.close) {
  var opened_on = store.current.id

  task watch {
    run while store.current.id != @opened_on

    toasts.show(
      "The whole plan has been replaced, so what you had begun here was closed without saving.",
      kind: :warning,
      duration: 0s,
    )
    on.close()
  }
}

pub view Buttons(on.cancel) {
  <footer>
    <button type="button" on.click={on.cancel()}>"Cancel"</button>
    <button class="primary">"Save"</button>
  </footer>
}
