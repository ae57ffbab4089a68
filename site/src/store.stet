// The page's state. The plan is saved in the browser, and every change to it goes through `apply`.
import storage
import widgets/toasts
import ./history
import ./move_report { Report }
import ./rules/cancellations { keeps_track }
import ./rules/impact { Impact }
import ./rules/lifting { Lift }
import ./rules/plan { Plan, Refusal, from_json, is_regrouping, is_sound, to_json }
import ./rules/regroup { Place }
import ./rules/sample
import ./rules/survey { Survey }
import ./rules/units { Id }
import ./stamps
import ./today

var first_plan = sample.tanker(today.date)

// Earlier versions kept the plan in :local, where a crash can undo a save. That stands in until the
// next change.
live earlier = storage.slot("plan", @first_plan, from_text: read_saved, to_text: to_json)

live saved = storage.slot(
  "plan",
  @earlier.value,
  from_text: read_saved,
  to_text: to_json,
  area: :unsent,
  shows_notice: false,
  on.outside_change: forget_history(),
)

// While a save has failed, the slot keeps this tab's plan and takes no other. So another tab's save
// is found by comparing storage with what was left there.
var left_in_storage: Text? = none
live other_tabs = storage.watch("plan", on.outside_change: catch_up())

// Whether another tab has saved while this one had unsaved changes. Only a reload ends that.
pub var must_reload = false

pub live current = @saved.value
pub live is_unsaved = @saved.has_failed
pub live is_untouched = @saved.found is none and @earlier.found is none
pub live is_unreadable = @saved.is_unreadable or (@saved.found is none and @earlier.is_unreadable)
pub live results = Survey(@current)

// The page opens at the first lift that fails. The hull stands in when there's no other selection.
var chosen = @results.jobs.first_where(job => job.is_flagged())?.stage.id

pub live selected = if @chosen is some(id) and @results.parent(id) is not none {
  id
} else {
  @current.hull.id
}

// The selected stage, or the one that the selected piece is joined in.
pub live selected_stage = @results.need(@selected)?.stage else @selected

// A browser may freeze a tab that's out of sight, which then misses what the others save.
task catch_up_on_waking {
  loop {
    await Window.wait_for(["visibilitychange", "pageshow"])
    catch_up()
  }
}

fn catch_up() {
  @saved.read_again()
  if @is_unsaved and saved_text() != @left_in_storage { @must_reload = true }
}

fn read_saved(text: Str) -> Plan? {
  claim if result is some(plan) { is_sound(plan) }

  from_json(text) catch _ { return none }
}

// Another tab may have a form open for something that has gone, or that isn't saved yet. So ids are
// drawn at random, and not used again. Half their range is left for stepping past those in use.
pub fn new_id() -> Id { @current.unused_id(Random.below(500_000_000)) }

// This is there even if it can't be read as a plan.
pub fn saved_text() -> Text? {
  Storage.get(:unsent, "plan") else Storage.get(:local, "plan")
}

pub fn select(id: Id) { @chosen = id }

// Makes the whole change, or else none of it. Returns false, and says why, if it's refused. Any
// steel that it takes off an order is added to the list to cancel.
pub fn change(make: fn(edit Plan) fails Refusal) -> ignorable Bool {
  check_up_to_date() and apply_edit(make)
}

// Callers of these two check for another tab's work first, since their claims can't be proved
// across that check.
fn apply_edit(make: fn(edit Plan) fails Refusal) -> Bool {
  claim before accept(was, now) { keeps_track(now, was) }

  apply(plan => {
    was = copy plan
    make(edit plan)
    plan.to_cancel = was.to_cancel + cancellations.between(was.hull, plan.hull)
  })
}

fn apply_regrouping(make: fn(edit Plan) fails Refusal) -> Bool {
  claim before accept(was, now) { is_regrouping(now, was) }

  apply(make)
}

fn apply(make: fn(edit Plan) fails Refusal) -> Bool {
  was = @current
  var changed = copy was
  {
    make(edit changed)
    changed.validate()
  } catch refusal {
    toasts.show(refusal.reason, kind: :error)
    return false
  }

  changed == was or accept(was, changed)
}

// A change that was chosen from an old plan may not suit the newest, so it has to be chosen again.
pub fn check_up_to_date() -> Bool {
  shown = copy @current
  catch_up()
  if @must_reload {
    toasts.show("The plan has changed in another tab, so reload this page first.", kind: :error)
    return false
  }

  if @current == shown { return check_not_behind() }
  toasts.show("The plan has changed in another tab. Look at it, and try again.", kind: :error)
  false
}

fn check_not_behind() -> Bool {
  if not stamps.is_behind() { return true }
  toasts.show(
    "The plan has changed in another tab. Wait for that to show, or reload.",
    kind: :error,
  )
  false
}

fn accept(was: Plan, now: Plan) -> Bool {
  claim before save(plan) { identical(plan, now) }

  history.record(was)
  save(now)
}

// Returns false if it's refused. A plan that the browser has no room for is still shown.
fn save(plan: Plan) -> ignorable Bool {
  claim before Storage.set(_, _, _) { last stamps.is_behind returned false }

  // A large change takes long enough to work out that another window may have saved meanwhile.
  if not check_not_behind() {
    forget_history()
    return false
  }

  stamps.around(() => {
    @saved.set(plan)
    not @is_unsaved
  })

  @left_in_storage = if @is_unsaved { saved_text() } else { none }
  move_report.close()
  true
}

pub fn move(id: Id, place: Place) {
  claim never uses save except [apply_regrouping]

  if not check_up_to_date() { return }
  before = copy @results
  was_moved = apply_regrouping(plan => {
    if not regroup.move(edit plan.hull, id, place) {
      fail Refusal { reason: "It can't be moved there." }
    }
  })

  if was_moved and before.parent(id) != place.into {
    title = "Moved {before.name(id)} to {before.name(place.into)}"
    move_report.show(Report { title, impact: Impact.between(before, @results) })
  }
}

pub fn ungroup(stage: Id) {
  claim never uses save except [apply_regrouping]

  if not check_up_to_date() { return }
  before = copy @results
  select(before.parent(stage) else return)
  if apply_regrouping(plan => { _ = regroup.ungroup(edit plan.hull, stage) }) {
    title = "Ungrouped {before.name(stage)}"
    move_report.show(Report { title, impact: Impact.between(before, @results) })
  }
}

// The old plan's orders go with it, and aren't listed to cancel.
pub fn replace_plan(other: Plan) {
  if not check_up_to_date() { return }
  var id = @current.id
  while id == @current.id { id = new_id() }
  _ = apply(plan => plan = Plan { ..other, id })
}

// Removes a line from the list to cancel.
pub fn mark_canceled(line: Int) {
  if check_up_to_date() {
    _ = apply(plan => { _ = plan.to_cancel.remove(line) })
  }
}

pub fn set_lift(stage: Id, lift: Lift) {
  change(plan => plan.hull.edit_stage(stage, it => it.lift = lift))
}

pub fn step_back() {
  if not check_up_to_date() { return }
  var plan = copy @current
  if history.step_back(edit plan) { save(plan) }
}

pub fn step_forward() {
  if not check_up_to_date() { return }
  var plan = copy @current
  if history.step_forward(edit plan) { save(plan) }
}

// Once another tab has changed the plan, an undo here would erase that tab's work.
fn forget_history() {
  history.clear()
  move_report.close()
}
