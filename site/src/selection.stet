// The piece or stage that's selected in the outline.
import ./rules/units { Id }
import ./store

// The page opens at the first lift that fails. The hull stands in when there's no other selection.
var chosen = store.results.jobs.first_where(job => job.is_flagged())?.stage.id

pub live part = if @chosen is some(id) and store.results.parent(id) is not none {
  id
} else {
  store.current.hull.id
}

// The selected stage, or the one that the selected piece is joined in.
pub live stage = store.results.need(@part)?.stage else @part

pub fn select(id: Id) { @chosen = id }
