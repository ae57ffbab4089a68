// Stays above everything else for as long as the plan on screen isn't saved.
import ../other_tabs
import ../store

pub view SaveWarning() {
  if store.is_unsaved {
    <p class="unsaved alert danger" role="alert">
      if other_tabs.must_reload {
        "The plan has changed in another tab, and your changes here aren't saved. Save the plan to a file from the Plan menu to keep them, and then reload this page."
      } else {
        "Your changes couldn't be saved on this device. Save the plan to a file from the Plan menu, or you'll lose them."
      }
    </p>
  }
}
