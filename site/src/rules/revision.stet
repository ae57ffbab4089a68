// Brings a plan into line with the planner's rows. The rows win, and the plan adds only what they
// can't say: its ids, its lifts and its orders.
import ./cancellations { Batch, adds_up, dropped, on_order }
import ./marking { off_order }
import ./names { comparable }
import ./outline { Part, Piece, Stage, pieces_in, pieces_of, stages_in, stages_of }
import ./outline_rows { Row, check_names, matches }
import ./plan { Plan, Refusal, is_sound }
import ./units { Id }

// The old outline's parts, by their names in a file.
data Known { pieces: Map<Text, Piece>, stages: Map<Text, Stage> }

// The rows that are yet to be placed, by the stage that they're joined in.
type Waiting = Map<Text?, List<Row>>

// The rows have to make one outline, as those from outline_reader do. New parts get ids from
// `least_id` up. The list to cancel is left for whoever saves the plan, as it is for any edit.
pub fn revised(plan: Plan, rows: [Row], least_id: Id) -> Plan {
  require rows.all(row => comparable(row.name) == row.name)

  // The outline has each row exactly once, and nothing else. Nothing but the outline changes.
  claim every row: Row {
    fails or matches(:stage(result.hull), none, row) == rows.count_of(row)
  }

  claim fails or identical(result, Plan { ..plan, hull: result.hull })

  // A part that stays keeps its lift, or its order if that will do. A new one has neither.
  claim fails or (keeps_lifts(result.hull, plan.hull) and keeps_orders(result.hull, plan.hull))

  // Every kilogram that was on order either still is or is dropped, which is what's listed to
  // cancel. None is both, and nothing else comes to be on order.
  claim if succeeds and is_sound(plan) { is_accounted_for(result.hull, plan.hull) }

  check_names(plan.hull)
  hull = assemble(rows, plan.hull, plan.unused_ids(least_id, rows.size))
  if comparable(hull.name) != comparable(plan.hull.name) and not plan.hull.pieces().is_empty() {
    fail Refusal {
      reason: "That file is the outline of “{hull.name}”, and this plan is for “{plan.hull.name}”. To import it, start an empty hull first.",
    }
  }

  changed = Plan { ..plan, hull }
  changed.validate()
  proof no_steel_is_lost(changed, plan)
  changed
}

fn assemble(rows: [Row], was: Stage, take ids: List<Id>) -> Stage {
  proved require rows.all(row => comparable(row.name) == row.name)
  claim every row: Row { matches(:stage(result), none, row) == rows.count_of(row) }
  claim keeps_lifts(result, was)
  claim keeps_orders(result, was)

  known = by_name(was)
  var waiting = rows.group_by(row => copy row.joined_in)
  tops = take_parts(edit waiting, none, known, edit ids)
  [:stage(hull)] = tops[..] else panic("an outline has one hull")
  if not waiting.is_empty() { panic("every row of an outline is in its hull") }
  prove is_carried_over(:stage(hull), known)
  prove pieces_of(:stage(hull)) == pieces_in(hull) and stages_of(:stage(hull)) == stages_in(hull)
  hull
}

fn by_name(hull: Stage) -> Known {
  claim is_by_name(result)
  claim every _, piece in result.pieces { pieces_in(hull).has(piece) }
  claim every _, stage in result.stages { stages_in(hull).has(stage) }
  claim every piece in pieces_in(hull) { result.pieces.has(comparable(piece.name)) }
  claim every stage in stages_in(hull) { result.stages.has(comparable(stage.name)) }

  Known {
    pieces: Map.of(hull.pieces(), piece => (Text(comparable(piece.name)), piece)),
    stages: Map.of(hull.stages(), stage => (Text(comparable(stage.name)), stage)),
  }
}

// Builds all that's joined in a stage, and takes those rows out of `waiting`.
fn take_parts(edit waiting: Waiting, stage: Text?, known: Known, edit ids: List<Id>) -> List<Part> {
  proved require is_sorted_out(waiting) and is_by_name(known)
  claim is_sorted_out(waiting)
  claim every part in result { is_carried_over(part, known) }
  claim every row: Row {
    result.sum(part => matches(part, stage, row)) + left(waiting, row) == left(old waiting, row)
  }

  own = waiting.swap_remove(stage) else return []
  var parts = List<Part>()
  for at, row in own {
    invariant is_sorted_out(waiting)
    invariant every part in parts { is_carried_over(part, known) }
    invariant every it: Row {
      parts.sum(part => matches(part, stage, it)) + left(waiting, it) + own[at..].count_of(it)
        == left(old waiting, it)
    }

    id = ids.pop() else panic("there's an id for each row")
    match row.entry {
      :piece(steel, position, form) => {
        var piece = Piece { id, name: row.name, steel, position, form }
        if known.pieces.get(row.name) is some(was) { piece = carry_over(was, piece) }
        parts.push(:piece(piece))
      }
      :stage(days) => {
        inside = take_parts(edit waiting, row.name, known, edit ids)
        if known.stages.get(row.name) is some(was) {
          parts.push(:stage(Stage { ..was, days, parts: inside }))
        } else {
          parts.push(:stage(Stage { id, name: row.name, days, parts: inside }))
        }
      }
    }
  }

  parts
}

// A piece stays on order so long as the steel that was ordered will do for it.
fn carry_over(was: Piece, listed: Piece) -> Piece {
  will_do = listed.steel.grade == was.steel.grade
    and listed.steel.thickness == was.steel.thickness
    and listed.steel.kilograms <= was.steel.kilograms
  now = Piece { ..was, steel: listed.steel, position: listed.position, form: listed.form }
  if will_do { now } else { off_order(now) }
}

spec fn keeps_lifts(hull: Stage, earlier: Stage) -> Bool {
  every now in stages_in(hull) {
    if any was in stages_in(earlier) { comparable(was.name) == comparable(now.name) } {
      any was in stages_in(earlier) { is_same_stage(now, was) }
    } else {
      now.lift is none
    }
  }
}

spec fn is_same_stage(now: Stage, was: Stage) -> Bool {
  now.id == was.id and now.name == was.name and now.lift == was.lift
}

spec fn keeps_orders(hull: Stage, earlier: Stage) -> Bool {
  every now in pieces_in(hull) {
    if any was in pieces_in(earlier) { comparable(was.name) == comparable(now.name) } {
      any was in pieces_in(earlier) { is_same_piece(now, was) }
    } else {
      now.ordered_on is none
    }
  }
}

spec fn is_same_piece(now: Piece, was: Piece) -> Bool {
  if now.id != was.id or now.name != was.name { return false }
  needs_other_steel = now.steel.grade != was.steel.grade
    or now.steel.thickness != was.steel.thickness
    or now.steel.kilograms > was.steel.kilograms
  if needs_other_steel { return now.ordered_on is none }
  now.ordered_on == was.ordered_on and now.kept_lead_time == was.kept_lead_time
}

spec fn is_accounted_for(hull: Stage, earlier: Stage) -> Bool {
  every batch: Batch {
    on_order(pieces_in(earlier), batch)
      == on_order(pieces_in(hull), batch) + dropped(pieces_in(earlier), hull, batch)
  }
}

proof fn no_steel_is_lost(now: Plan, was: Plan) {
  require is_sound(now) and keeps_orders(now.hull, was.hull)
  claim if is_sound(was) { is_accounted_for(now.hull, was.hull) }

  if is_sound(was) {
    prove every batch: Batch {
      on_order(pieces_in(was.hull), batch)
        == on_order(pieces_in(now.hull), batch) + dropped(pieces_in(was.hull), now.hull, batch)
    } by {
      adds_up(pieces_in(was.hull), now.hull, batch)
    }
  }
}

spec fn is_carried_over(part: Part, known: Known) -> Bool {
  (every now in pieces_of(part) {
    if known.pieces.get(comparable(now.name)) is some(was) {
      is_same_piece(now, was)
    } else {
      now.ordered_on is none
    }
  })
    and every now in stages_of(part) {
      if known.stages.get(comparable(now.name)) is some(was) {
        is_same_stage(now, was)
      } else {
        now.lift is none
      }
    }
}

spec fn left(waiting: Waiting, row: Row) -> Int {
  if waiting.get(row.joined_in) is some(group) { group.count_of(row) } else { 0 }
}

spec fn is_sorted_out(waiting: Waiting) -> Bool {
  every stage, group in waiting {
    every row in group { row.joined_in == stage and comparable(row.name) == row.name }
  }
}

spec fn is_by_name(known: Known) -> Bool {
  (every name, piece in known.pieces { comparable(piece.name) == name })
    and every name, stage in known.stages { comparable(stage.name) == name }
}
