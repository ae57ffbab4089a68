// The assembly outline, where pieces and stages are selected and dragged.
import extra/tree_view
import extra/tree_view/movable
import extra/viewers/trees
import ../changes
import ../rules/outline { Stage }
import ../rules/regroup { Place }
import ../rules/schedule { Need }
import ../rules/survey { Job }
import ../rules/units { Id }
import ../selection
import ../store
import ../words
import ./badges { VerdictBadge }
import ./impact_card { ImpactCard }
import ./part_editor { AddButtons }

pub view OutlinePane() {
  live content = trees.from_items([item_for(store.current.hull, is_open: true)])
  live tree = tree_view.tree(
    @content,
    selected: "{selection.part}",
    selects_branches: true,
    on.select: selection.select(id_of(value)),
  )

  <section class="outline" aria-label="Outline">
    <header><h2>"Outline"</h2><AddButtons/></header>
    <div class="legend" aria-hidden="true">
      <span>"Drag a row to another stage"</span><span>"Weight"</span><span>"Steel in by"</span>
    </div>
    <movable.Movable tree={@tree} label="Assembly outline" class="rows" on.move={drop(value)}>
      view text(row) {
        if store.results.job(id_of(row.id)) is some(job) { <StageRow job={job}/> }
        if store.results.need(id_of(row.id)) is some(need) { <PieceRow need={need}/> }
      }
    </movable.Movable>
    if store.is_untouched {
      <p class="hint">
        <b>"Try it. "</b>
        "In this sample, the H40 cargo block is too heavy for hook B. Drag its collision bulkhead to the F50 bow block, and watch the loads and the dates change."
      </p>
    }
    <ImpactCard/>
  </section>
}

view StageRow(job: Job) {
  <span class="line stage" class.flagged={job.is_flagged()}>
    <span class="name">{job.stage.name}</span>
    if job.hoist is some(hoist) and job.is_flagged() {
      <VerdictBadge verdict={hoist.check.verdict}/>
    }
    <span class="weight">{words.weight(job.mass.kilograms)}</span>
    <span class="date">
      if store.results.first_arrival(job.stage) is some(day) { {words.short_day(day)} }
    </span>
  </span>
}

view PieceRow(need: Need) {
  <span class="line">
    <span class="swatch grade-{need.piece.steel.grade.name}"></span>
    <span class="name">{need.piece.name}</span>
    <span class="weight">{words.weight(need.piece.steel.kilograms)}</span>
    <span class="date">{words.short_day(need.arrive_by)}</span>
  </span>
}

fn item_for(stage: Stage, is_open: Bool = false) -> trees.Item {
  children = stage.parts.map(part => match part {
    :piece(piece) => trees.Item { id: "{piece.id}", label: piece.name }
    :stage(inner) => item_for(inner, is_open: inner.id == selection.part)
  })

  trees.Item {
    id: "{stage.id}",
    label: stage.name,
    children,
    is_branch: true,
    starts_open: is_open,
  }
}

fn id_of(row_id: Str) -> Id { row_id.to_int() else panic("a row's id is its part's") }

// Nothing can be outside the hull, so a row that's dropped beside it goes into it.
fn drop(move: movable.Move) {
  into = move.parent.map(parent => id_of(parent)) else store.current.hull.id
  place = Place { into, before: move.before.map(next => id_of(next)) }
  changes.move(id_of(move.id), place)
}
