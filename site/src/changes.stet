// Every way to change the plan. A new plan is made by `try_change`, and an earlier one is brought
// back by `revisit`. Both catch up with the other tabs first, so their callers needn't.
import widgets/toasts
import ./history
import ./move_report { Report }
import ./other_tabs
import ./rules/cancellations { keeps_track }
import ./rules/impact { Impact }
import ./rules/lifting { Lift }
import ./rules/plan { Plan, Refusal, is_regrouping }
import ./rules/regroup { Place }
import ./rules/survey { Survey }
import ./rules/units { Id }
import ./selection
import ./stamps
import ./store

type Kind = editing | regrouping | replacing | clearing_a_line

// What each kind of change may do to the plan. No step is saved that isn't proved to keep this.
spec fn keeps_its_rule(kind: Kind, now: Plan, was: Plan) -> Bool {
  match kind {
    :editing => keeps_track(now, was)
    :regrouping => is_regrouping(now, was)
    :replacing => now.id != was.id
    :clearing_a_line => identical(now, Plan { ..was, to_cancel: now.to_cancel })
      and now.to_cancel.size == was.to_cancel.size - 1
  }
}

// Makes any edit, and adds the steel that it takes off an order to the list to cancel. Returns
// false, and says why, if it's refused.
pub fn edit_plan(make: fn(edit Plan) fails Refusal) -> ignorable Bool {
  try_change(:editing, plan => {
    was = copy plan
    make(edit plan)
    plan.to_cancel = was.to_cancel + cancellations.between(was.hull, plan.hull)
  })
}

pub fn set_lift(stage: Id, lift: Lift) {
  edit_plan(plan => plan.hull.edit_stage(stage, it => it.lift = lift))
}

pub fn move(id: Id, place: Place) {
  claim never uses save_unless_behind except [regroup_and_report]

  regroup_and_report(
    plan => {
      if not regroup.move(edit plan.hull, id, place) {
        fail Refusal { reason: "It can't be moved there." }
      }
    },
    before => {
      if before.parent(id) == place.into { return none }
      "Moved {before.name(id)} to {before.name(place.into)}"
    },
  )
}

pub fn ungroup(stage: Id) {
  claim never uses save_unless_behind except [regroup_and_report]

  parent = store.results.parent(stage) else return
  regroup_and_report(
    plan => {
      selection.select(parent)
      _ = regroup.ungroup(edit plan.hull, stage)
    },
    before => "Ungrouped {before.name(stage)}",
  )
}

// Makes a change that leaves the finished hull as it is. `title` is given the survey from before
// the change, and returns none if there's nothing to report.
fn regroup_and_report(make: fn(edit Plan) fails Refusal, title: fn(Survey) -> Text?) {
  before = copy store.results
  if try_change(:regrouping, make) and title(before) is some(text) {
    move_report.show(Report { title: text, impact: Impact.between(before, store.results) })
  }
}

// The old plan's orders go with it, and aren't listed to cancel.
pub fn replace_plan(other: Plan) {
  _ = try_change(:replacing, plan => {
    var id = plan.id
    while id == plan.id { id = store.new_id() }
    plan = Plan { ..other, id }
  })
}

// Removes a line from the list to cancel.
pub fn mark_canceled(line: Int) {
  _ = try_change(:clearing_a_line, plan => { _ = plan.to_cancel.remove(line) })
}

pub fn undo() { revisit(plan => history.step_back(edit plan)) }

pub fn redo() { revisit(plan => history.step_forward(edit plan)) }

// Makes the whole change, or else none of it. Returns false, and says why, if it's refused.
fn try_change(kind: Kind, make: fn(edit Plan) fails Refusal) -> Bool {
  if not other_tabs.catch_up_or_refuse() { return false }
  was = store.current
  var changed = copy was
  {
    make(edit changed)
    changed.validate()
  } catch refusal {
    toasts.show(refusal.reason, kind: :error)
    return false
  }

  changed == was or save_as_step(kind, was, changed)
}

fn revisit(step: fn(edit Plan) -> Bool) {
  if not other_tabs.catch_up_or_refuse() { return }
  var plan = copy store.current
  if step(edit plan) { _ = save_unless_behind(plan) }
}

// Saves a new plan, as one step to undo.
fn save_as_step(kind: Kind, was: Plan, now: Plan) -> Bool {
  proved require keeps_its_rule(kind, now, was)
  claim before save_unless_behind(plan) { identical(plan, now) }

  history.record(was)
  save_unless_behind(now)
}

// A large change takes long enough to work out that another window may have saved meanwhile. It's
// then refused, and this returns false.
fn save_unless_behind(plan: Plan) -> Bool {
  claim before Storage.set(_, _, _) { last stamps.is_behind returned false }

  if not other_tabs.go_on_unless_behind() {
    store.forget_history()
    return false
  }

  store.write(plan)
  move_report.close()
  true
}
