// Adds a part's twin on the other side of the centerline.
import ./lifting { Lift }
import ./outline { Part, Piece, Position, Stage }
import ./plan { Plan, Refusal }
import ./regroup
import ./rows { in_cell }
import ./twin_names { twin_name }
import ./units { Id, Name }

// Returns the twin, whose parts have unused ids from `least_id` up.
pub fn mirror(edit plan: Plan, id: Id, least_id: Id) -> Part {
  (part, place) = regroup.find(plan.hull, id)
    else fail Refusal { reason: "That part is no longer in the outline." }
  if part.pieces().first_where(piece => piece.position.y == 0) is some(piece) {
    fail Refusal { reason: "Nothing was mirrored, since “{piece.name}” is on the centerline." }
  }

  names = names_in(part).map(name => twin_name(name))
  taken = Set.of(names_in(:stage(plan.hull)).map(name => Text(in_cell(name))))
  if names.first_where(name => taken.has(in_cell(name))) is some(name) {
    fail Refusal { reason: "Nothing was mirrored, since the plan already has “{name}”." }
  }

  var ids = plan.unused_ids(least_id, names.size)
  twin = twin_of(part, edit ids)
  if not regroup.insert(edit plan.hull, twin, place) { panic("the part's stage is in the hull") }
  twin
}

fn names_in(part: Part) -> List<Name> {
  match part {
    :piece(piece) => [piece.name]
    :stage(stage) => stage.stages().map(it => it.name) + stage.pieces().map(it => it.name)
  }
}

fn twin_of(part: Part, edit ids: List<Id>) -> Part {
  id = ids.pop() else panic("there's an id for each part")
  match part {
    // An order was for the original's steel alone. If the twin had its date, it would never be
    // bought.
    :piece(piece) => :piece(Piece {
      ..piece,
      id,
      name: twin_name(piece.name),
      position: Position { ..piece.position, y: -piece.position.y },
      ordered_on: none,
      kept_lead_time: none,
    })
    :stage(stage) => {
      var parts = List<Part>()
      for inner in stage.parts { parts.push(twin_of(inner, edit ids)) }
      lift = stage.lift.map(it => turned(it))
      :stage(Stage { ..stage, id, name: twin_name(stage.name), lift, parts })
    }
  }
}

fn turned(lift: Lift) -> Lift {
  match lift.direction {
    :along => lift
    :across => Lift { ..lift, hook_a: -lift.hook_a, hook_b: -lift.hook_b }
  }
}
