// Looks for single changes that would let a lift pass. Each idea is put through the real check.
import ./lifting { Hook, Lift }
import ./mass { Mass }
import ./outline { Axis, Part, Stage }
import ./survey { Hoist, Job }
import ./units { Coordinate, Id, Meters }

pub data Offload { key part: Id, name: Text, kilograms: Int }

// Whether a hook is between the two ends of a stage's steel.
pub fn is_over_steel(stage: Stage, lift: Lift, hook: Hook) -> Bool {
  (axis, at) = (lift.direction.axis, lift.position(hook).units)
  ends = stage.pieces().map(piece => {
    size = if axis == :x { piece.form.length } else { piece.form.breadth }
    middle = piece.position.centimeters(axis)
    (middle - size.units / 2, middle + size.units / 2)
  })

  ends.any(((low, _)) => low <= at) and ends.any(((_, high)) => at <= high)
}

// Slides both hooks, keeping them as far apart, until they share the load as their limits do.
pub fn slide_hooks(job: Job, hoist: Hoist) -> Lift? {
  // What's offered passes, and differs only in where the hooks are.
  claim if result is some(offered) {
    lifting.check(job.mass, offered, hoist.crane).verdict == :passes
      and offered == Lift { ..hoist.lift, hook_a: offered.hook_a, hook_b: offered.hook_b }
  }

  (lift, crane) = (hoist.lift, hoist.crane)
  (room_a, room_b) = (crane.limit_a - lift.gear, crane.limit_b - lift.gear)
  if room_a <= 0 or room_b <= 0 { return none }

  span = lift.hook_b - lift.hook_a
  center = try job.mass.center(lift.direction.axis)
  hook_a = center - Meters.units(span.units * room_b.units / (room_a + room_b).units)
  slid = Lift {
    ..lift,
    hook_a: try Coordinate.of(hook_a),
    hook_b: try Coordinate.of(hook_a + span),
  }

  passes = lifting.check(job.mass, slid, crane).verdict == :passes
  if passes and Hook.all.all(hook => is_over_steel(job.stage, slid, hook)) { slid } else { none }
}

// The parts, lightest first, any one of which could be left for the next stage to let this lift
// pass. That's always safe, since the next lift carries it either way, and its steel is needed
// later.
pub fn offloads(job: Job, hoist: Hoist) -> List<Offload> {
  var found = List<Offload>()
  for part in job.stage.parts {
    own = mass.of_part(part)
    rest = job.mass.minus(own)
    if rest.kilograms > 0 and lifting.check(rest, hoist.lift, hoist.crane).verdict == :passes {
      found.push(Offload { part: part.id(), name: part.name(), kilograms: own.kilograms })
    }
  }

  found.sorted_by(offload => offload.kilograms)
}
