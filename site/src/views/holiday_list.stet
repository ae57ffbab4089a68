import icons { Icon }
import ../changes
import ../rules/calendar { Holiday, date_of }
import ../rules/plan { Refusal }
import ../rules/units { Name, PlanDate }
import ../drawing/timeline
import ../store
import ../today
import ../words
import ./closing { half_typed }

fn add(name: Name, first: PlanDate, last: PlanDate?) -> Bool {
  changes.edit_plan(plan => {
    end = last else first
    if end < first {
      fail Refusal { reason: "A holiday's last day can't be before its first." }
    }

    plan.calendar.add(Holiday { name: name.trim(), first, last: end })
  })
}

fn days_of(holiday: Holiday) -> Text {
  (first, last) =
    (words.long_day(holiday.first.day_number()), words.long_day(holiday.last.day_number()))
  if first == last { first } else { "{first} to {last}" }
}

pub view HolidayList() {
  live typing = half_typed()

  <section class="card stack holidays">
    <h2>"Yard holidays"</h2>
    <p class="muted">
      "The holidays that a new plan starts with are an example. Check them against the yard's own calendar."
    </p>
    <form
      key={store.current.id}
      on.input={@typing.begin()}
      on.reset={@typing.end()}
      on.submit={if add(form) { form.reset() }}
    >
      <label>"Holiday" <input name="name" autocomplete="off"/></label>
      <div class="fields">
        <label>"First day" <input name="first" type="date"/></label>
        <label>"Last day, if later" <input name="last" type="date"/></label>
      </div>
      <button><Icon name={icons.plus}/>"Add holiday"</button>
    </form>
    <ul class="list" tabindex="-1">
      for holiday in store.current.calendar.holidays
          key "{holiday.first} {holiday.last} {holiday.name}" {
        <li>
          <div>{holiday.name}<small>{days_of(holiday)}</small></div>
          <button
            class="ghost icon small"
            aria-label="Remove {holiday.name}"
            on.click={changes.edit_plan(
              plan => plan.calendar.holidays.retain(other => other != holiday)
            )}
          >
            <Icon name={icons.trash_2}/>
          </button>
        </li>
      }
    </ul>
  </section>
}

// A year whose holidays are missing would have its steel come too late, with nothing else to show
// it.
pub view MissingHolidays() {
  live first_year = date_of(max(timeline.whole(store.results).first, today.day)).year
  live holidays = store.current.calendar.holidays

  for year in @first_year..=store.current.due.year
      if not @holidays.any(holiday => holiday.first.year == year) {
    <p class="alert warning">
      "No yard holidays are entered for {year}, so these dates allow for none."
    </p>
  }
}
