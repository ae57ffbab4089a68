// The plan, which is kept in the browser, and its survey. Only changes.stet changes it.
import storage
import ./history
import ./move_report
import ./rules/plan { Plan, from_json, is_sound, to_json }
import ./rules/sample
import ./rules/survey { Survey }
import ./rules/units { Id }
import ./stamps
import ./today

var first_plan = sample.tanker(today.date)

// Earlier versions kept the plan in :local, where a crash can undo a save. That stands in until the
// next change.
live earlier = storage.slot("plan", @first_plan, from_text: read_saved, to_text: to_json)

live saved = storage.slot(
  "plan",
  @earlier.value,
  from_text: read_saved,
  to_text: to_json,
  area: :unsent,
  shows_notice: false,
  on.outside_change: forget_history(),
)

// What was in storage when this tab's latest save failed, if it did.
var left_in_storage: Text? = none

pub live current = @saved.value
pub live is_unsaved = @saved.has_failed
pub live is_untouched = @saved.found is none and @earlier.found is none
pub live is_unreadable = @saved.is_unreadable or (@saved.found is none and @earlier.is_unreadable)
pub live results = Survey(@current)

fn read_saved(text: Str) -> Plan? {
  claim if result is some(plan) { is_sound(plan) }

  from_json(text) catch _ { return none }
}

// Another tab may have a form open for something that has gone, or that isn't saved yet. So ids are
// drawn at random, and not used again. Half their range is left for stepping past those in use.
pub fn new_id() -> Id { @current.unused_id(Random.below(500_000_000)) }

// This is there even if it can't be read as a plan.
pub fn saved_text() -> Text? {
  Storage.get(:unsent, "plan") else Storage.get(:local, "plan")
}

// A plan that the browser has no room for is still shown.
pub fn write(plan: Plan) {
  stamps.around(() => {
    @saved.set(plan)
    not @is_unsaved
  })

  @left_in_storage = if @is_unsaved { saved_text() } else { none }
}

// This leaves the plan alone while it has unsaved changes.
pub fn read_again() { @saved.read_again() }

// Whether another tab has saved since this one failed to.
pub fn is_saved_over() -> Bool { @is_unsaved and saved_text() != @left_in_storage }

// Once another tab has changed the plan, an undo here would erase that tab's work.
pub fn forget_history() {
  history.clear()
  move_report.close()
}
