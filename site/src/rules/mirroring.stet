// Adds a part's twin on the other side of the centerline.
import ./lifting { Crane, Lift }
import ./marking { off_order }
import ./mass { Mass }
import ./names { comparable }
import ./outline {
  Measure, Part, Piece, Position, Stage, Tally, part_tally, part_total, pieces_of, stages_of, tally,
  total,
}
import ./plan { Plan, Refusal }
import ./regroup { sits_at }
import ./twin_names { twin_name }
import ./units { Id, Name }

// Returns the twin, whose parts have unused ids from `least_id` up.
pub fn mirror(edit plan: Plan, id: Id, least_id: Id) -> Part {
  spec found = regroup.find(old plan.hull, id)
  claim succeeds == (found is some((part, _)) and can_mirror(part, old plan.hull))
  claim succeeds or identical(plan, old plan)

  // The twin goes just after its part. The hull gains that, and nothing else changes.
  claim if succeeds and found is some((part, place)) {
    is_twin(result, part) and sits_at(plan.hull, result.id(), place) and every sought: Tally {
      tally(plan.hull, sought)
        == tally(old plan.hull, sought) + part_tally(result, place.into, sought)
    }
  }

  claim identical(plan, Plan { ..old plan, hull: plan.hull })
  claim every measure: Measure {
    fails
      or total(plan.hull, measure) == total(old plan.hull, measure) + part_total(result, measure)
  }

  // The two balance on the centerline, and each of their lifts has the same loads and verdict.
  claim if succeeds and found is some((part, _)) { balances(result, part) }
  claim if succeeds and found is some((part, _)) { lifts_match(result, part) }

  // None of the twin's steel passes for ordered, or it would never be bought.
  claim if succeeds {
    every piece in pieces_of(result) { piece.ordered_on is none }
  }

  (part, place) = regroup.find(plan.hull, id)
    else fail Refusal { reason: "That part is no longer in the outline." }
  if part.pieces().first_where(piece => piece.position.y == 0) is some(piece) {
    fail Refusal { reason: "Nothing was mirrored, since “{piece.name}” is on the centerline." }
  }

  names = names_in(part).map(name => twin_name(name))
  taken = Set.of(names_in(:stage(plan.hull)).map(name => Text(comparable(name))))
  if names.first_where(name => taken.has(comparable(name))) is some(name) {
    fail Refusal { reason: "Nothing was mirrored, since the plan already has “{name}”." }
  }

  var ids = plan.unused_ids(least_id, names.size)
  twin = twin_of(part, edit ids)
  if not regroup.insert(edit plan.hull, twin, place) { panic("the part's stage is in the hull") }
  twin
}

fn names_in(part: Part) -> List<Name> {
  claim result == stages_of(part).map(it => it.name) + pieces_of(part).map(it => it.name)

  match part {
    :piece(piece) => [piece.name]
    :stage(stage) => stage.stages().map(it => it.name) + stage.pieces().map(it => it.name)
  }
}

fn twin_of(part: Part, edit ids: List<Id>) -> Part {
  claim is_twin(result, part)
  claim balances(result, part)
  claim lifts_match(result, part)
  claim every piece in pieces_of(result) { piece.ordered_on is none }

  id = ids.pop() else panic("there's an id for each part")

  // allow(slow-guard): the check that a name isn't blank stops at its first letter.
  name: Name = twin_name(part.name())
  match part {
    // An order was for the original's steel alone. If the twin had its date, it would never be
    // bought.
    :piece(piece) => :piece(Piece {
      ..off_order(piece),
      id,
      name,
      position: Position { ..piece.position, y: -piece.position.y },
    })
    :stage(stage) => {
      var parts = List<Part>()
      for at, inner in stage.parts {
        invariant parts.size == at
        invariant every done in 0..at { lifts_match(parts[done], stage.parts[done]) }
        invariant every done in parts {
          every piece in pieces_of(done) { piece.ordered_on is none }
        }

        parts.push(twin_of(inner, edit ids))
      }

      twin = Stage { ..stage, id, name, lift: stage.lift.map(it => turned(it)), parts }
      proof loads_are_kept(twin, stage)
      prove is_lifted_alike(twin, stage)
      prove every at in 0..stage.parts.size { lifts_match(twin.parts[at], stage.parts[at]) }
      prove lifts_match(:stage(twin), :stage(stage))
      :stage(twin)
    }
  }
}

fn turned(lift: Lift) -> Lift {
  match lift.direction {
    :along => lift
    :across => Lift { ..lift, hook_a: -lift.hook_a, hook_b: -lift.hook_b }
  }
}

spec fn can_mirror(part: Part, hull: Stage) -> Bool {
  (every piece in pieces_of(part) { piece.position.y != 0 }) and every name in names_in(part) {
    every taken in names_in(:stage(hull)) { comparable(taken) != comparable(twin_name(name)) }
  }
}

spec fn is_twin(twin: Part, part: Part) -> Bool {
  match (twin, part) {
    (:piece(now), :piece(was)) => now.name == twin_name(was.name)
      and now.steel == was.steel
      and now.form == was.form
      and (now.position.x, now.position.z) == (was.position.x, was.position.z)
      and now.position.y.units == -was.position.y.units
    (:stage(now), :stage(was)) => now.name == twin_name(was.name)
      and now.days == was.days
      and is_twin_lift(now.lift, was.lift)
      and now.parts.size == was.parts.size
      and every at in 0..was.parts.size { is_twin(now.parts[at], was.parts[at]) }
    else => false
  }
}

spec fn is_twin_lift(twin: Lift?, lift: Lift?) -> Bool {
  (some(now), some(was)) = (twin, lift) else return twin == lift
  sign = if was.direction == :across { -1 } else { 1 }
  (now.crane, now.direction, now.gear) == (was.crane, was.direction, was.gear)
    and now.hook_a.units == sign * was.hook_a.units
    and now.hook_b.units == sign * was.hook_b.units
}

// Whether two parts weigh the same, are as far forward and as high, and together are on the
// centerline.
spec fn balances(twin: Part, part: Part) -> Bool {
  part_total(twin, :weight) == part_total(part, :weight)
    and part_total(twin, :moment(:x)) == part_total(part, :moment(:x))
    and part_total(twin, :moment(:z)) == part_total(part, :moment(:z))
    and part_total(twin, :moment(:y)) + part_total(part, :moment(:y)) == 0
}

// Whether each lift in one part, at any depth, is checked with the same result as the other's.
spec fn lifts_match(twin: Part, part: Part) -> Bool {
  (:stage(now), :stage(was)) = (twin, part) else return true
  is_lifted_alike(now, was)
    and now.parts.size == was.parts.size
    and every at in 0..was.parts.size { lifts_match(now.parts[at], was.parts[at]) }
}

spec fn is_lifted_alike(twin: Stage, stage: Stage) -> Bool {
  (some(now), some(was)) = (twin.lift, stage.lift) else return twin.lift == stage.lift
  now.crane == was.crane and every crane: Crane {
    every load: Mass {
      every twin_load: Mass {
        if is_mass_of(load, stage)
            and is_mass_of(twin_load, twin)
            and lifting.check(load, was, crane) returns _
            and lifting.check(twin_load, now, crane) returns _ {
          lifting.check(twin_load, now, crane) == lifting.check(load, was, crane)
        }
      }
    }
  }
}

proof fn loads_are_kept(twin: Stage, stage: Stage) {
  require is_twin_lift(twin.lift, stage.lift) and balances(:stage(twin), :stage(stage))
  claim is_lifted_alike(twin, stage)
}

spec fn is_mass_of(load: Mass, stage: Stage) -> Bool {
  load.kilograms == total(stage, :weight)
    and load.moment_x == total(stage, :moment(:x))
    and load.moment_y == total(stage, :moment(:y))
}
