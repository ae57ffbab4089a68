// Saves the plan or its outline to a file, or replaces the plan with another.
import browser
import icons { Icon }
import uploads
import widgets/dialog
import widgets/menus
import widgets/toasts
import ../changes
import ../other_tabs
import ../rules/outline_writer
import ../rules/plan { Plan, from_file, to_json }
import ../rules/sample
import ../selection
import ../store
import ../today
import ./closing { CloseIfReplaced }
import ./outline_import { choose_outline }

fn download() {
  Files.download(File([to_json(store.current)], "{store.current.hull.name}.json"))
}

fn download_outline() {
  if not other_tabs.catch_up_for_copy() { return }
  text = outline_writer.to_csv(store.current.hull) catch refusal {
    toasts.show(refusal.reason, kind: :error)
    return
  }

  Files.download(File([text], "{store.current.hull.name} outline.csv"))
}

action replace_with(other: Plan) {
  skip if running

  // The question is asked again if another tab has changed its count of lines meanwhile.
  loop {
    lines = store.current.to_cancel.size
    title = "Replace {store.current.hull.name} with {other.hull.name}?"
    if not await dialog.confirm(title, detail: warning(lines), accept: "Replace") { return }
    if store.current.to_cancel.size == lines { break }
  }

  changes.replace_plan(other)
  selection.select(other.hull.id)
}

fn warning(lines: Int) -> Text {
  way_back = "Undo can bring it back until you leave or reload this page."
  if lines == 0 { return way_back }
  "{lines.with_noun("line", "lines")} to cancel at the mill would go with this plan. {way_back}"
}

action open_file(file: File) {
  queue if running

  // A file that isn't text is no more a plan than an empty one is.
  text = (await Files.read_text(file)) else ""
  opened = from_file(text, today.day) catch refusal {
    toasts.show(refusal.reason, kind: :error)
    return
  }

  replace_with(opened)
}

pub view PlanMenu() {
  <uploads.FileButton
    class="ghost icon"
    aria-label="Open a plan"
    data-tip="Open a plan from a file"
    accept=".json"
    multiple={false}
    on.files={for file in value { open_file(file) }}
  >
    <Icon name={icons.folder_open}/>
  </uploads.FileButton>
  <menus.Menu class="ghost">
    view label() { "Plan" <Icon name={icons.chevron_down}/> }
    <menus.MenuItem on.click={download()}>"Save to a file"</menus.MenuItem>
    <menus.MenuItem on.click={choose_outline()}>"Import outline"</menus.MenuItem>
    <menus.MenuItem on.click={download_outline()}>"Download outline"</menus.MenuItem>
    <menus.MenuItem on.click={replace_with(sample.empty(today.date))}>
      "Start an empty hull"
    </menus.MenuItem>
    <menus.MenuItem on.click={replace_with(sample.tanker(today.date))}>
      "Load the sample tanker"
    </menus.MenuItem>
  </menus.Menu>
  if replace_with.running { <CloseIfReplaced on.close={replace_with.stop()}/> }
}

pub view UnreadablePlan() {
  fn rescue() {
    if store.saved_text() is some(text) { Files.download(File([text], "unreadable-plan.json")) }
  }

  if store.is_unreadable {
    <p class="alert danger">
      "The plan in this browser couldn't be read, so another is standing in, and your next change will replace it. "
      <button class="small" on.click={rescue()}>"Save it to a file"</button>
    </p>
  }
}
