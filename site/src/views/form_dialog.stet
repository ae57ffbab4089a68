// The frame that every form shares. A click outside doesn't close it, so half an entry isn't lost.
import widgets/dialog
import ./closing { CloseIfReplaced }

pub view FormDialog(title: Str, children: view(), on.close) {
  <dialog.AlertDialog aria-label={title} on.close={on.close()}>
    <h2>{title}</h2>
    children()
  </dialog.AlertDialog>
  <CloseIfReplaced on.close={on.close()}/>
}

pub view Buttons(on.cancel) {
  <footer>
    <button type="button" on.click={on.cancel()}>"Cancel"</button>
    <button class="primary">"Save"</button>
  </footer>
}
