// Imports the planner's file, which is either refused or previewed before anything changes.
import browser
import uploads
import widgets/dialog
import widgets/toasts
import ../changes
import ../other_tabs
import ../preview { Preview }
import ../rules/csv_file { BadFile, Problem }
import ../rules/outline { Stage }
import ../rules/outline_reader
import ../rules/plan { Plan, Refusal }
import ../rules/revision
import ../rules/survey { Survey }
import ../store
import ../today
import ./closing { close_when }
import ./import_preview { ImportPreview }

const most_problems_listed = 20

// `hull` is what the file makes of the plan `was`, and mustn't be saved into any other.
data Proposal { was: Plan, hull: Stage, preview: Preview }

var proposal: Proposal? = none
var problems: List<Problem> = []

// Any change would make the preview wrong. Declaring this watch starts it.
live watch = close_when(
  @proposal is some(shown) and shown.was != store.current,
  "The plan has changed in another tab, so the preview was closed and nothing was imported.",
  on.close: close(),
)

pub fn choose_outline() { Window.click_match("#outline-file button", 0) }

action open_outline(file: File) {
  restart if running

  // Reading a file saves nothing, so one that's refused or only previewed changes nothing.
  claim never uses Storage.set

  text = await Files.read_text(file)
  close()
  if not other_tabs.catch_up_or_refuse() { return }
  propose(text) catch error {
    @problems = match error {
      BadFile(bad) => bad.problems
      Refusal(refusal) => [Problem { row: none, reason: refusal.reason }]
    }
  }
}

fn propose(text: Str?) {
  was = store.current
  readable = text else fail Refusal {
    reason: "That file can't be read as UTF-8 text. In the spreadsheet, save it as “CSV UTF-8”.",
  }

  now = revision.revised(was, outline_reader.read(readable, was.hull), store.new_id())
  if now == was {
    return toasts.show("That file matches the plan, so nothing changes.")
  }

  preview = Preview.between(store.results, Survey(now), today.day)
  @proposal = Proposal { was, hull: now.hull, preview }
}

fn apply() {
  Proposal { was, hull, .. } = @proposal else return
  is_applied = changes.edit_plan(plan => {
    if plan != was {
      fail Refusal { reason: "The plan has changed since this preview was made." }
    }

    plan.hull = copy hull
  })

  if is_applied { close() }
}

fn close() {
  claim never uses Storage.set

  @proposal = none
  @problems = []
}

pub view OutlineImport() {
  // This is outside the menu, which has closed by the time that a file is chosen.
  <div id="outline-file">
    <uploads.FileButton
      hidden
      accept=".csv"
      multiple={false}
      on.files={for file in value { open_outline(file) }}
    >
      "Choose an outline"
    </uploads.FileButton>
  </div>
  if @proposal is some(shown) {
    <ImportPreview preview={shown.preview} on.apply={apply()} on.cancel={close()}/>
  }
  if not @problems.is_empty() { <Refused/> }
}

view Refused() {
  live listed = @problems[..min(@problems.size, most_problems_listed)].map(it => copy it)
  live rest = @problems.size - @listed.size

  <dialog.AlertDialog class="import" aria-label="Nothing was imported" on.close={close()}>
    <h2>"Nothing was imported"</h2>
    <ul class="problems scrolls" tabindex="0" aria-label="Problems">
      for at, problem in @listed key at {
        <li>
          if problem.row is some(row) { <b>"Row {row}: "</b> }
          {problem.reason}
        </li>
      }
    </ul>
    if @rest > 0 {
      <p>"There {if @rest == 1 { "is" } else { "are" }} {@rest.with_commas()} more."</p>
    }
    <footer><button class="primary" autofocus on.click={close()}>"Close"</button></footer>
  </dialog.AlertDialog>
}
