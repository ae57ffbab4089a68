// Brings a plan into line with the planner's rows. The rows win, and the plan adds only what they
// can't say: its ids, its lifts and its orders.
import ./outline { Part, Piece, Stage }
import ./plan { Plan, Refusal }
import ./rows { Row, check_names, in_cell, matches }
import ./units { Id }

// The old outline's parts, by their names in a file.
data Known { pieces: Map<Text, Piece>, stages: Map<Text, Stage> }

// The rows that are yet to be placed, by the stage that they're joined in.
type Waiting = Map<Text?, List<Row>>

// The rows have to make one outline, as those from outline_reader do. New parts get ids from
// `least_id` up. The list to cancel is left for whoever saves the plan, as it is for any edit.
pub fn revised(plan: Plan, rows: [Row], least_id: Id) -> Plan {
  require rows.all(row => in_cell(row.name) == row.name)

  // The outline has each row exactly once, and nothing else. Nothing but the outline changes.
  claim every row: Row {
    fails or matches(:stage(result.hull), none, row) == rows.count_of(row)
  }

  claim fails or identical(result, Plan { ..plan, hull: result.hull })

  check_names(plan.hull)

  var waiting = rows.group_by(row => copy row.joined_in)
  known = Known {
    pieces: Map.of(plan.hull.pieces(), piece => (Text(in_cell(piece.name)), piece)),
    stages: Map.of(plan.hull.stages(), stage => (Text(in_cell(stage.name)), stage)),
  }

  var ids = plan.unused_ids(least_id, rows.size)
  tops = take_parts(edit waiting, none, known, edit ids)
  [:stage(hull)] = tops[..] else panic("an outline has one hull")
  if not waiting.is_empty() { panic("every row of an outline is in its hull") }

  if in_cell(hull.name) != in_cell(plan.hull.name) and not plan.hull.pieces().is_empty() {
    fail Refusal {
      reason: "That file is the outline of “{hull.name}”, and this plan is for “{plan.hull.name}”. To import it, start an empty hull first.",
    }
  }

  changed = Plan { ..plan, hull }
  changed.validate()
  changed
}

// Builds all that's joined in a stage, and takes those rows out of `waiting`.
fn take_parts(edit waiting: Waiting, stage: Text?, known: Known, edit ids: List<Id>) -> List<Part> {
  proved require is_sorted_out(waiting) and is_by_name(known)
  claim is_sorted_out(waiting)
  claim every row: Row {
    result.sum(part => matches(part, stage, row)) + left(waiting, row) == left(old waiting, row)
  }

  own = waiting.swap_remove(stage) else return []
  var parts = List<Part>()
  for at, row in own {
    invariant is_sorted_out(waiting)
    invariant every it: Row {
      parts.sum(part => matches(part, stage, it)) + left(waiting, it) + own[at..].count_of(it)
        == left(old waiting, it)
    }

    id = ids.pop() else panic("there's an id for each row")
    parts.push(match row.entry {
      :piece(steel, position, form) => {
        listed = Piece { id, name: row.name, steel, position, form }
        :piece(
          if known.pieces.get(row.name) is some(was) { carry_over(was, listed) } else { listed }
        )
      }
      :stage(days) => {
        inner = take_parts(edit waiting, row.name, known, edit ids)
        :stage(
          if known.stages.get(row.name) is some(was) {
            Stage { id: was.id, name: was.name, days, lift: was.lift, parts: inner }
          } else {
            Stage { id, name: row.name, days, parts: inner }
          }
        )
      }
    })
  }

  parts
}

// A piece stays on order so long as the steel that was ordered will do for it.
fn carry_over(was: Piece, listed: Piece) -> Piece {
  will_do = listed.steel.grade == was.steel.grade
    and listed.steel.thickness == was.steel.thickness
    and listed.steel.kilograms <= was.steel.kilograms
  now = Piece { ..was, steel: listed.steel, position: listed.position, form: listed.form }
  if will_do { now } else { Piece { ..now, ordered_on: none, kept_lead_time: none } }
}

spec fn left(waiting: Waiting, row: Row) -> Int {
  if waiting.get(row.joined_in) is some(group) { group.count_of(row) } else { 0 }
}

spec fn is_sorted_out(waiting: Waiting) -> Bool {
  every stage, group in waiting {
    every row in group { row.joined_in == stage and in_cell(row.name) == row.name }
  }
}

spec fn is_by_name(known: Known) -> Bool {
  (every name, piece in known.pieces { in_cell(piece.name) == name })
    and every name, stage in known.stages { in_cell(stage.name) == name }
}
