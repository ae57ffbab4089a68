// What the dates and the lifts are worked out from.
import ../changes
import ../rules/outline { Grade }
import ../rules/units { PlanDate }
import ../store
import ./closing { half_typed }
import ./cranes { Cranes }
import ./holiday_list { HolidayList }

pub view YardTab() {
  <div class="pair">
    <div class="stack"><Deadline/><Cranes/><LeadTimes/></div>
    <HolidayList/>
  </div>
}

view Deadline() {
  live typing = half_typed()

  fn set_due(due: PlanDate) {
    if changes.edit_plan(plan => plan.due = due) { @typing.end() }
  }

  <section class="card stack">
    <h2>"Deadline"</h2>
    // The date waits for its button, since a half-typed one would be taken for a real change.
    <form
      class="inline"
      key="{store.current.id} {store.current.due}"
      on.input={@typing.begin()}
      on.submit={set_due(form)}
    >
      <label>"The hull is due on" <input name="due" type="date" value={store.current.due}/></label>
      <button>"Set date"</button>
    </form>
    <label>
      <input
        type="checkbox"
        role="switch"
        checked={store.current.calendar.works_saturdays}
        on.change={changes.edit_plan(plan => plan.calendar.works_saturdays = checked)}
      />
      "The yard works on Saturdays"
    </label>
  </section>
}

view LeadTimes() {
  live typing = half_typed()

  <section class="card stack">
    <h2>"The mill's lead times, in calendar days"</h2>
    <div class="grades" key={store.current.id} on.input={@typing.begin()} on.change={@typing.end()}>
      for grade in Grade.all {
        <label>
          <span><span class="swatch grade-{grade.name}"></span>" {grade.label}"</span>
          <input
            inputmode="numeric"
            aria-label="Lead time for {grade.label}"
            value={store.current.lead_time(grade)}
            on.change={changes.edit_plan(plan => plan.lead_times[grade] = value)}
          />
        </label>
      }
    </div>
  </section>
}
