// The page's state. The plan is saved in the browser, and every change to it goes through `change`.
import locale
import storage
import time
import widgets/toasts
import ./rules/plan { Plan, from_json, to_json }
import ./rules/sample
import ./rules/survey { Survey }
import ./rules/units { Id }

pub var date_today = local_date()
pub live today = Int(@date_today.day_number())

var first_plan = sample.tanker(local_date())
live saved = storage.slot("plan", @first_plan, from_text: read_saved, to_text: to_json)

pub live current = @saved.value
pub live results = Survey(@current)

// The hull stands in for a selection that has been removed.
var chosen: Id? = none

pub live selected = if @chosen is some(id) and @results.parent(id) is not none {
  id
} else {
  @current.hull.id
}

// A page that's left open overnight has to notice that an order has fallen due.
task follow_the_date {
  loop {
    await sleep(1m)
    @date_today = local_date()
  }
}

fn local_date() -> time.Date { locale.local_date(Clock.now()) else time.date(Clock.now()) }

fn read_saved(text: Str) -> Plan? {
  from_json(text) catch _ { return none }
}

pub fn select(id: Id) { @chosen = id }

// Makes the whole change, or else none of it. Returns false, and says why, if it's refused.
pub fn change(make: fn(edit Plan) fails plan.Refusal) -> ignorable Bool {
  var changed = copy @current
  {
    make(edit changed)
    changed.validate()
  } catch refusal {
    toasts.show(refusal.reason, kind: :error)
    return false
  }

  @saved.set(changed)
  true
}
