// Every lift in the plan, in the order that their stages finish.
import fields
import extra/data_table { column }
import ../navigation
import ../rules/support
import ../rules/survey { Job }
import ../rules/units { Id, Tonnes }
import ../store
import ../words
import ./badges { VerdictBadge }
import ./bare_hooks { BareHooks }
import ./gauge { Gauge }

// These are the values that the columns sort by.
data LiftRow {
  id: Id,
  stage: Text,
  day: Int,
  kilograms: Int,
  load_a: Tonnes,
  load_b: Tonnes,
  passes: Bool,
}

pub LiftRow is fields.Fields

fn row_for(job: Job) -> LiftRow? {
  check = try job.hoist?.check
  LiftRow {
    id: job.stage.id,
    stage: job.stage.name,
    day: job.finish,
    kilograms: job.mass.kilograms,
    load_a: check.load_a,
    load_b: check.load_b,
    passes: check.verdict == :passes,
  }
}

pub view LiftsTab() {
  live columns = [
    column("stage", "Stage"), column("day", "Ready on"), column("kilograms", "Weight"),
    column("load_a", "Hook A"), column("load_b", "Hook B"), column("passes", "Check"),
  ]
  live rows = store.results.jobs.filter_map(row_for)
  live table =
    data_table.table(@rows, row => "{row.id}", @columns, default_sort: "day", is_paged: false)

  <p class="lede">
    "A lift passes only if both hooks are within their limits. The hook that's nearer the center of gravity carries more, so a block can fail even when the crane could carry its weight."
  </p>
  <data_table.Table
    table={@table}
    label="Lifts"
    class="long in-pane"
    empty="No stage has a lift yet. Edit a stage to give it one."
  >
    view cell(row, field) {
      job = store.results.job(row.id) else return
      hoist = job.hoist else return
      match field {
        "stage" => {
          <button class="link" on.click={navigation.show_part(row.id)}>{row.stage}</button>
          <small class="muted under">{hoist.crane.name}</small>
        }
        "day" => "{words.long_day(row.day)}"
        "kilograms" => "{words.weight(row.kilograms)}"
        "load_a" => <Gauge hoist={hoist} hook={:a}/>
        "load_b" => <Gauge hoist={hoist} hook={:b}/>
        else => <div>
          <VerdictBadge verdict={hoist.check.verdict}/>
          <BareHooks hooks={support.bare_hooks(job.stage)}/>
        </div>
      }
    }
  </data_table.Table>
}
