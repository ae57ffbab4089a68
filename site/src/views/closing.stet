// Closes what's open in this tab when another tab changes the plan under it.
import widgets/toasts
import ../rules/units { Id }
import ../store

const replaced =
  "The whole plan has been replaced, so what you had begun here was closed without saving."

// This watches for as long as its owner lasts, with no need to be read. The message stays, since
// whoever changed the plan is looking at another tab.
pub helper close_when(is_stale: Bool, message: Str?, on.close) {
  task watch {
    run while is_stale

    if message is some(text) { toasts.show(text, kind: :warning, duration: 0s) }
    on.close()
  }
}

// This is drawn for as long as a form or a question is open, so that it can't reach another plan.
pub view CloseIfReplaced(on.close) {
  var opened_on = store.current.id
  live watch = close_when(store.current.id != @opened_on, replaced, on.close: on.close())
}

// This is for a form whose figures any edit would put out of date. It closes with no message, and
// leaves a replacement to CloseIfReplaced, which has one.
pub view CloseIfEdited(on.close) {
  var opened_on = store.current
  live is_edited = store.current.id == @opened_on.id and store.current != @opened_on
  live watch = close_when(@is_edited, none, on.close: on.close())
}

// A form that's always on the page counts as open from `begin` until `end`. If the plan is replaced
// meanwhile this says so, and the form clears itself by having the plan's id in its key.
pub helper half_typed() {
  var begun_on: Id? = none
  live is_replaced = @begun_on is some(id) and id != store.current.id
  live watch = close_when(@is_replaced, replaced, on.close: end())

  pub fn begin() { @begun_on = @begun_on else store.current.id }

  pub fn end() { @begun_on = none }
}
