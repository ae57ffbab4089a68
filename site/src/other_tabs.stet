// Keeps this tab from acting on a plan that another tab has since changed.
import storage
import widgets/toasts
import ./stamps
import ./store

// There are three ways to find that another tab has saved, and each finds what the others can't.
//
// `missed`: rereading storage gives another plan. A browser may freeze a tab that's out of sight,
// which then doesn't hear of a save. What was chosen from the old plan has to be chosen again.
//
// `diverged`: this tab has changes that it couldn't save, so rereading leaves its plan as it is.
// Only the text in storage shows the other's save, and the two plans can't be merged.
//
// `on_its_way`: storage shows nothing yet, since a busy window's copy of it is out of date. Only
// the stamps show that save.
table Conflict | message: Str {
  missed       | "The plan has changed in another tab. Look at it, and try again."
  diverged     | "The plan has changed in another tab, so reload this page first."
  on_its_way   | "The plan has changed in another tab. Wait for that to show, or reload."
}

// Whether this tab has diverged from another. Only a reload ends that.
pub var must_reload = false

// The store hears of other tabs' saves by itself, except while it has unsaved changes. Declaring
// this watch starts it, so that such a tab is warned at once, and not only at its next click.
live watch = storage.watch("plan", on.outside_change: catch_up())

task catch_up_on_waking {
  loop {
    await Window.wait_for(["visibilitychange", "pageshow"])
    catch_up()
  }
}

fn catch_up() {
  store.read_again()
  if store.is_saved_over() { @must_reload = true }
}

// Brings the plan on screen up to date. Returns true if it already was, and otherwise says why
// whatever was asked for is refused.
pub fn catch_up_or_refuse() -> Bool {
  shown = copy store.current
  catch_up()
  if @must_reload { return refuse(:diverged) }
  if store.current != shown { return refuse(:missed) }
  go_on_unless_behind()
}

// The same, for a copy of the plan that can do no harm at the mill. A tab that has said that it has
// to be reloaded may still give one, so that its changes aren't lost.
pub fn catch_up_for_copy() -> Bool { @must_reload or catch_up_or_refuse() }

// This asks only the stamps, so it's quick enough for the last moment before a save.
pub fn go_on_unless_behind() -> Bool { not stamps.is_behind() or refuse(:on_its_way) }

fn refuse(conflict: Conflict) -> Bool {
  toasts.show(conflict.message, kind: :error)
  false
}
