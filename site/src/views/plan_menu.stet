// Saves the plan to a file, or replaces it with another.
import browser
import icons { Icon }
import uploads
import widgets/dialog
import widgets/menus
import widgets/toasts
import ../rules/plan { Plan, from_file, to_json }
import ../rules/sample
import ../store
import ./form_dialog { CloseIfReplaced }

fn download() {
  Files.download(File([to_json(store.current)], "{store.current.hull.name}.json"))
}

action replace_with(other: Plan) {
  skip if running

  title = "Replace {store.current.hull.name} with {other.hull.name}?"
  if await dialog.confirm(
    title,
    detail: "Undo can bring it back until you leave or reload this page.",
    accept: "Replace",
  ) {
    store.replace_plan(other)
    store.select(other.hull.id)
  }
}

action open_file(file: File) {
  queue if running

  // A file that isn't text is no more a plan than an empty one is.
  text = (await Files.read_text(file)) else ""
  opened = from_file(text, store.today) catch refusal {
    toasts.show(refusal.reason, kind: :error)
    return
  }

  replace_with(opened)
}

pub view PlanMenu() {
  <uploads.FileButton
    class="ghost icon"
    aria-label="Open a plan"
    data-tip="Open a plan from a file"
    accept=".json"
    multiple={false}
    on.files={for file in value { open_file(file) }}
  >
    <Icon name={icons.folder_open}/>
  </uploads.FileButton>
  <menus.Menu class="ghost">
    view label() { "Plan" <Icon name={icons.chevron_down}/> }
    <menus.MenuItem on.click={download()}>"Save to a file"</menus.MenuItem>
    <menus.MenuItem on.click={replace_with(sample.empty(store.date_today))}>
      "Start an empty hull"
    </menus.MenuItem>
    <menus.MenuItem on.click={replace_with(sample.tanker(store.date_today))}>
      "Load the sample tanker"
    </menus.MenuItem>
  </menus.Menu>
  if replace_with.running { <CloseIfReplaced on.close={replace_with.stop()}/> }
}

pub view UnreadablePlan() {
  fn rescue() {
    if store.saved_text() is some(text) { Files.download(File([text], "unreadable-plan.json")) }
  }

  if store.is_unreadable {
    <p class="alert danger">
      "The plan in this browser couldn't be read, so another is standing in, and your next change will replace it. "
      <button class="small" on.click={rescue()}>"Save it to a file"</button>
    </p>
  }
}
