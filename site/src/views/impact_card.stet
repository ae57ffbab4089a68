// Says what the last regrouping changed, so that nobody has to remember the old figures.
import icons { Icon }
import ../move_report { Report }
import ../rules/impact { DateChange, LiftChange }
import ../rules/lifting { Hook }
import ../rules/orders { status_of }
import ../today
import ../words
import ./badges { StatusBadge, VerdictBadge }
import ./bare_hooks { BareHooks }

pub view ImpactCard() {
  <div role="status">
    if move_report.shown is some(Report { title, impact }) {
      <section class="impact">
        <header>
          <h2>{title}</h2>
          <button
            class="ghost icon small"
            aria-label="Close this report"
            on.click={move_report.close()}
          >
            <Icon name={icons.x}/>
          </button>
        </header>
        <ul>
          for change in impact.lifts { <LiftLine change={change}/> }
          if impact.lifts.is_empty() { <li class="muted">"No hook's load changed."</li> }
          for change in impact.dates key change.after.piece.id { <DateLine change={change}/> }
          if impact.dates.is_empty() { <li class="muted">"No steel's date changed."</li> }
        </ul>
      </section>
    }
  </div>
}

view LiftLine(change: LiftChange) {
  <li>
    if change.after is some(after) {
      <div><b>"Lift of {change.name}"</b><VerdictBadge verdict={after.verdict}/></div>
      for hook in Hook.all {
        <small>"{hook.label} {change.before.load(hook)} → {after.load(hook)} t"</small>
      }
      <BareHooks hooks={change.bare_hooks}/>
    } else {
      <div>
        <b>"Lift of {change.name}"</b><span class="badge warning">"No longer checked"</span>
      </div>
    }
  </li>
}

view DateLine(change: DateChange) {
  live status = status_of(change.after, today.day)

  <li>
    <div>
      <b>"Steel for {change.after.piece.name}"</b>
      if @status.is_problem { <StatusBadge status={@status}/> }
    </div>
    <small>
      "In by {words.short_day(change.before.arrive_by)} → {words.short_day(change.after.arrive_by)}"
    </small>
    if change.after.expected() is some(arrival) {
      <small>"On order, comes {words.short_day(arrival)}"</small>
    } else {
      <small>
        "Order by {words.short_day(change.before.order_by)} → {words.short_day(change.after.order_by)}"
      </small>
    }
  </li>
}
