// All that a person enters: one hull, and the yard that builds it.
import json { Json }
import ./calendar { Calendar, Day }
import ./cancellations { Cancellation }
import ./lifting { Crane }
import ./marking { with_lead_time }
import ./outline { Grade, Measure, Piece, Stage, pieces_in, stages_in, total }
import ./units { Id, LeadTime, PlanDate }

// `due` is the last day for work on the hull. `id` is drawn anew whenever a plan replaces another,
// which is how the other tabs tell that from an edit.
pub data Plan {
  id: Id = 0,
  hull: Stage,
  due: PlanDate,
  calendar: Calendar = Calendar {},
  cranes: List<Crane> = [],
  lead_times: Map<Grade, LeadTime> = Map(),
  to_cancel: List<Cancellation> = [],
}

pub Plan is Json

// Real outlines have five or six levels. One with very many couldn't be read back after it's saved.
pub const max_levels = 12

// Why a change wasn't made or a file wasn't opened, as a sentence to show.
pub data Refusal { reason: Text }

pub fn Plan.lead_time(self, grade: Grade) -> LeadTime {
  claim every entered, days in @lead_times {
    if entered == grade { result == days }
  }

  claim @lead_times.has(grade) or result == grade.usual_lead_time

  @lead_times.get(grade) else grade.usual_lead_time
}

pub fn Plan.lead_time_for(self, piece: Piece) -> LeadTime {
  piece.kept_lead_time else @lead_time(piece.steel.grade)
}

pub fn Plan.crane(self, id: Id) -> Crane? { @cranes.first_where(crane => crane.id == id) }

// Adds a crane, or replaces the one with its id.
pub fn Plan.put_crane(edit self, crane: Crane) {
  if @cranes.find_where(other => other.id == crane.id) is some(at) {
    @cranes[at] = crane
  } else {
    @cranes.push(crane)
  }
}

fn Plan.crane_ids(self) -> List<Id> { @cranes.map(crane => crane.id) }

fn Plan.part_ids(self) -> List<Id> {
  @hull.stages().map(stage => stage.id) + @hull.pieces().map(piece => piece.id)
}

// The first id from `least` up that no part or crane has.
pub fn Plan.unused_id(self, least: Id) -> Id { @unused_ids(least, 1)[0] }

pub fn Plan.unused_ids(self, least: Id, count: Int) -> List<Id> {
  used = Set.of(@part_ids() + @crane_ids())
  var found = List<Id>(), id = least
  while found.size < count {
    if not used.has(id) { found.push(id) }
    id += 1
  }

  found
}

fn has_repeats(ids: [Id]) -> Bool {
  claim result == not are_distinct(ids)

  Set.of(ids).size < ids.size
}

fn levels(stage: Stage) -> Int {
  below = stage.parts.map(part => if part is :stage(inner) { levels(inner) } else { 0 })
  1 + (below.max() else 0)
}

spec fn are_distinct(ids: [Id]) -> Bool { ids.all_distinct(id => id) }

// Whether each id names just one part or one crane, each lift's crane is there, and just the pieces
// that are on order have a lead time of their own.
pub spec fn is_sound(plan: Plan) -> Bool {
  stages = stages_in(plan.hull)
  are_distinct(stages.map(stage => stage.id) + pieces_in(plan.hull).map(piece => piece.id))
    and are_distinct(plan.cranes.map(crane => crane.id))
    and (every piece in pieces_in(plan.hull) {
      (piece.kept_lead_time is none) == (piece.ordered_on is none)
    })
    and every stage in stages {
      if stage.lift is some(lift) {
        any crane in plan.cranes { crane.id == lift.crane }
      }
    }
}

// Whether two plans have the same yard, and hulls with the same pieces, weight and moments.
pub spec fn is_regrouping(now: Plan, was: Plan) -> Bool {
  identical(now, Plan { ..was, hull: now.hull })
    and (every measure: Measure { total(now.hull, measure) == total(was.hull, measure) })
}

// Checks what the types can't. Every plan that's opened or changed goes through this.
pub fn Plan.validate(self) {
  claim if succeeds { is_sound(self) }

  if has_repeats(@part_ids()) or has_repeats(@crane_ids()) {
    fail Refusal { reason: "Two things in the plan have the same id." }
  }

  if Set.of(@calendar.holidays).size < @calendar.holidays.size {
    fail Refusal { reason: "A holiday can't be listed twice." }
  }

  if levels(@hull) > max_levels {
    fail Refusal { reason: "Stages can be at most {max_levels} levels deep." }
  }

  if @hull.pieces().any(piece => (piece.kept_lead_time is none) != (piece.ordered_on is none)) {
    fail Refusal { reason: "An order's date and its lead time have to go together." }
  }

  for stage in @hull.stages() {
    if stage.lift is some(lift) and @crane(lift.crane) is none {
      fail Refusal { reason: "That would leave “{stage.name}” without the crane that lifts it." }
    }
  }
}

pub fn to_json(plan: Plan) -> Text {
  json.encode_deep(plan) catch _ { panic("a valid plan is shallow enough to save") }
}

pub fn from_json(text: Str) -> Plan {
  claim if succeeds { is_sound(result) }

  // A name that was skipped could be a lift to check, or an order that has been placed.
  decoded = json.decode_strict<Plan>(text) catch error {
    fail Refusal { reason: "That file isn't a hull plan ({error})." }
  }

  // An older plan has no lead times on its orders.
  var plan = copy decoded
  plan.hull.edit_pieces(piece => with_lead_time(decoded, piece))
  plan.validate()
  plan
}

pub fn from_file(text: Str, today: Day) -> Plan {
  // No steel counts as ordered before it can have been, though it may be tomorrow in another zone.
  claim if succeeds {
    every piece in pieces_in(result.hull) {
      if piece.ordered_on is some(date) { date.day_number() <= today + 1 }
    }
  }

  plan = from_json(text)
  for piece in plan.hull.pieces() {
    if piece.ordered_on is some(date) and date.day_number() > today + 1 {
      fail Refusal { reason: "That file has “{piece.name}” as ordered on {date}, a future date." }
    }
  }

  plan
}
