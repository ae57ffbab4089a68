// A chart of when each stage is built, and when its steel is ordered and comes.
import ../drawing/timeline { Span }
import ../rules/calendar { Day }
import ../rules/survey { Job }
import ../selection
import ../store
import ../today
import ../words

pub view ScheduleTab() {
  live range = timeline.whole(store.results)

  <p class="lede">
    "Worked back from {words.long_day(store.current.due.day_number())}. Each stage ends on the working day before the next one starts, and its own steel is in the yard the working day before it begins."
  </p>
  <section class="gantt card" aria-label="Schedule">
    <div class="plot">
      <Backdrop range={@range}/>
      <ol>
        for job in store.results.jobs key job.stage.id { <StageLine job={job} range={@range}/> }
      </ol>
    </div>
    <footer>
      <span><i class="lead"></i>"From the first order to the steel's day"</span>
      <span><i class="work"></i>"Joining, with its working days"</span>
      <span><i class="work flagged"></i>"Its lift is flagged"</span>
      <span><i class="holiday"></i>"Yard holiday"</span>
    </footer>
  </section>
}

view Backdrop(range: Span) {
  live yard = store.current.calendar

  <div class="backdrop">
    for run in range.runs(day => not @yard.is_working(day)) {
      <Stretch span={run} range={range} class="closed"/>
    }
    for run in range.runs(day => holiday_on(day) is not none) {
      <Stretch span={run} range={range} class="holiday" data-tip={holiday_on(run.first)}/>
    }
    for day in range.ticks(most: 10) {
      <span class="tick" style.left="{range.percent(day - range.first)}%">
        {words.short_day(day)}
      </span>
    }
    if range.first <= today.day <= range.last {
      <span class="today" style.left="{range.percent(today.day - range.first)}%">"Today"</span>
    }
  </div>
}

fn holiday_on(day: Day) -> Text? {
  store.current.calendar.holidays.first_where(holiday => holiday.covers(day))?.name
}

view StageLine(job: Job, range: Span) {
  live needs = store.results.needs.filter(need => need.stage == job.stage.id)
  live lead = Span.around(@needs.flat_map(need => [need.order_by, need.arrive_by]))

  <li class.selected={job.stage.id == selection.part}>
    <button
      class="plain"
      style.padding-left="{0.5 + 0.75 * F64(job.depth)}rem"
      on.click={selection.select(job.stage.id)}
    >
      {job.stage.name}
    </button>
    <div class="lane">
      if @lead is some(span) {
        label =
          "First order by {words.short_day(span.first)}, steel in by {words.short_day(span.last)}"
        <Stretch
          span={span}
          range={range}
          class="lead"
          role="img"
          aria-label={label}
          data-tip={label}
        />
      }
      dates = "{words.short_day(job.start)} to {words.short_day(job.finish)}"
      <Stretch
        span={Span { first: job.start, last: job.finish }}
        range={range}
        class="work"
        class.flagged={job.is_flagged()}
        role="img"
        aria-label={dates}
        data-tip={dates}
      >
        "{job.stage.days}"
      </Stretch>
    </div>
  </li>
}

view Stretch(span: Span, range: Span, children: view(), ...div) {
  <div
    class="stretch"
    style.left="{range.percent(span.first - range.first)}%"
    style.width="{range.percent(span.days())}%"
    ...
  >
    children()
  </div>
}
