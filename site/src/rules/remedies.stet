// Looks for single changes that would let a lift pass. Each idea is put through the real check.
import ./lifting { Hook, Lift }
import ./mass
import ./support { Support }
import ./survey { Hoist, Job }
import ./units { Coordinate, Id, Meters }

pub data Offload { key part: Id, name: Text, kilograms: Int }

// Slides both hooks, keeping them as far apart, until they share the load as their limits do.
pub fn slide_hooks(job: Job, hoist: Hoist) -> Lift? {
  // What's offered passes, and differs only in where the hooks are.
  claim if result is some(offered) {
    lifting.check(job.mass, offered, hoist.crane).verdict == :passes
      and offered == Lift { ..hoist.lift, hook_a: offered.hook_a, hook_b: offered.hook_b }
  }

  (lift, crane) = (hoist.lift, hoist.crane)
  (room_a, room_b) = (crane.limit_a - lift.gear, crane.limit_b - lift.gear)
  if room_a <= 0 or room_b <= 0 { return none }

  span = lift.hook_b - lift.hook_a
  center = try job.mass.center(lift.direction.axis)
  hook_a = center - Meters.units(span.units * room_b.units / (room_a + room_b).units)
  slid = Lift {
    ..lift,
    hook_a: try Coordinate.of(hook_a),
    hook_b: try Coordinate.of(hook_a + span),
  }

  pieces = job.stage.pieces()
  for hook in Hook.all {
    now = Support(pieces, slid, hook)
    if not now.is_within_ends() or now.is_worse_than(Support(pieces, lift, hook)) { return none }
  }

  if lifting.check(job.mass, slid, crane).verdict == :passes { slid } else { none }
}

// The parts, lightest first, any one of which could be left for the next stage to let this lift
// pass, without taking all the steel from under a hook. The next lift carries it either way, and
// its steel is needed later.
pub fn offloads(job: Job, hoist: Hoist) -> List<Offload> {
  pieces = job.stage.pieces()
  supports = Hook.all.map(hook => (hook, Support(pieces, hoist.lift, hook)))
  var found = List<Offload>()
  for part in job.stage.parts {
    own = mass.of_part(part)
    rest = job.mass.minus(own)
    strands_a_hook = supports.any(
      ((hook, was)) => was.minus(Support(part.pieces(), hoist.lift, hook)).is_worse_than(was)
    )
    if strands_a_hook { continue }
    if rest.kilograms > 0 and lifting.check(rest, hoist.lift, hoist.crane).verdict == :passes {
      found.push(Offload { part: part.id(), name: part.name(), kilograms: own.kilograms })
    }
  }

  found.sorted_by(offload => offload.kilograms)
}
