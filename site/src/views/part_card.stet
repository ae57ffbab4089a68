// The facts about the piece or the stage that's selected.
import ../changes
import ../rules/calendar { Day }
import ../rules/mass { Mass }
import ../rules/orders { status_of }
import ../rules/regroup { Place }
import ../rules/schedule { Need }
import ../rules/survey { Job }
import ../rules/units { Id }
import ../selection
import ../store
import ../today
import ../words
import ./badges { StatusBadge }
import ./part_editor { PartButtons }

pub view PartCard() {
  <section class="part card" aria-label="Selection">
    if store.results.job(selection.part) is some(job) { <StageFacts job={job}/> }
    if store.results.need(selection.part) is some(need) { <PieceFacts need={need}/> }
  </section>
}

view StageFacts(job: Job) {
  <header>
    <h2>{job.stage.name}</h2><div class="buttons"><PartButtons id={job.stage.id}/></div>
  </header>
  <dl>
    <dt>"Weight"</dt>
    <dd>
      "{words.weight(job.mass.kilograms)} in {job.stage.pieces().size.with_noun("piece", "pieces")}"
    </dd>
    <Center of={job.mass}/>
    <dt>"Takes"</dt>
    <dd>
      {words.working_days(job.stage.days)}
      <small>"{words.long_day(job.start)} to {words.long_day(job.finish)}"</small>
    </dd>
    if job.next is some(next) { <JoinedIn part={job.stage.id} stage={next}/> }
  </dl>
}

view PieceFacts(need: Need) {
  live steel = need.piece.steel

  <header>
    <h2>{need.piece.name}</h2><div class="buttons"><PartButtons id={need.piece.id}/></div>
  </header>
  <dl>
    <dt>"Steel"</dt>
    <dd>
      "{@steel.kilograms.with_commas()} kg of grade {@steel.grade.label}, {words.thickness(@steel.thickness)}"
    </dd>
    <Center of={mass.of_piece(need.piece)}/>
    <JoinedIn part={need.piece.id} stage={need.stage}/>
  </dl>
  <header>
    <h3>"From the mill to the hull"</h3><StatusBadge status={status_of(need, today.day)}/>
  </header>
  <Journey need={need}/>
}

view Center(of: Mass) {
  <dt>"Center of gravity"</dt>
  <dd>{words.center_along(of)}<small>{words.center_across(of)}</small></dd>
}

// This does what dragging does, for those who can't drag or have far to go.
view JoinedIn(part: Id, stage: Id) {
  live inside = store.results.job(part)?.stage.stages().map(inner => inner.id) else []

  <dt>"Joined in"</dt>
  <dd>
    <select
      aria-label="Joined in"
      key={part}
      value={stage}
      on.change={changes.move(part, Place { into: value })}
    >
      for job in store.results.jobs if not @inside.has(job.stage.id) key job.stage.id {
        <option value="{job.stage.id}">{job.stage.name}</option>
      }
    </select>
  </dd>
}

// Shows the working behind a piece's dates.
view Journey(need: Need) {
  live lead = "{words.days(need.lead_time)} of lead time"

  <ol class="journey">
    if need.piece.ordered_on is some(date) and need.expected() is some(arrival) {
      <Step
        day={date.day_number()}
        title="Ordered"
        note="{@lead}, so it comes on {words.short_day(arrival)}"
      />
    } else {
      <Step day={need.order_by} title="Last day to order" note={@lead}/>
    }
    <Step day={need.arrive_by} title="Steel must be in the yard" note=""/>
    for job in store.results.route(need.stage) key job.stage.id {
      <Step
        day={job.start}
        title="{job.stage.name} starts"
        note={words.working_days(job.stage.days)}
      />
    }
    <Step day={store.results.hull().finish} title="The hull is finished" note=""/>
  </ol>
}

view Step(day: Day, title: Str, note: Str) {
  <li><span class="when">{words.long_day(day)}</span><div>{title}<small>{note}</small></div></li>
}
