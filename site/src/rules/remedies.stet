// Looks for single changes that would let a lift pass. Each idea is put through the real check.
import ./lifting { Hook, Lift }
import ./mass { Mass }
import ./outline { Axis, Part, Piece, Stage }
import ./survey { Hoist, Job }
import ./units { Coordinate, Id, Meters }

pub data Offload { key part: Id, name: Text, kilograms: Int }

// How many pieces begin by a hook's position, how many end at or after it, and how many do both.
data Support { before: Int, after: Int, under: Int }

fn support(pieces: [Piece], lift: Lift, hook: Hook) -> Support {
  (axis, at) = (lift.direction.axis, lift.position(hook).units)
  ends = pieces.map(piece => {
    size = if axis == :x { piece.form.length } else { piece.form.breadth }
    middle = piece.position.centimeters(axis)
    (middle - size.units / 2, middle + size.units / 2)
  })

  Support {
    before: ends.count(((low, _)) => low <= at),
    after: ends.count(((_, high)) => at <= high),
    under: ends.count(((low, high)) => low <= at <= high),
  }
}

fn Support.minus(self, other: Support) -> Support {
  Support {
    before: @before - other.before,
    after: @after - other.after,
    under: @under - other.under,
  }
}

fn Support.is_within_ends(self) -> Bool { @before > 0 and @after > 0 }

// Whether a hook has been left beyond the steel, or else over a gap in it.
fn Support.is_worse_than(self, was: Support) -> Bool {
  (was.is_within_ends() and not @is_within_ends()) or (was.under > 0 and @under == 0)
}

// Whether a hook is between the two ends of a stage's steel.
fn is_over_steel(stage: Stage, lift: Lift, hook: Hook) -> Bool {
  support(stage.pieces(), lift, hook).is_within_ends()
}

// These get a warning, but don't fail the lift, since a yard may use a spreader beam.
pub fn bare_hooks(stage: Stage) -> List<Hook> {
  lift = stage.lift else return []
  Hook.all.filter(hook => not is_over_steel(stage, lift, hook))
}

// Slides both hooks, keeping them as far apart, until they share the load as their limits do.
pub fn slide_hooks(job: Job, hoist: Hoist) -> Lift? {
  // What's offered passes, and differs only in where the hooks are.
  claim if result is some(offered) {
    lifting.check(job.mass, offered, hoist.crane).verdict == :passes
      and offered == Lift { ..hoist.lift, hook_a: offered.hook_a, hook_b: offered.hook_b }
  }

  (lift, crane) = (hoist.lift, hoist.crane)
  (room_a, room_b) = (crane.limit_a - lift.gear, crane.limit_b - lift.gear)
  if room_a <= 0 or room_b <= 0 { return none }

  span = lift.hook_b - lift.hook_a
  center = try job.mass.center(lift.direction.axis)
  hook_a = center - Meters.units(span.units * room_b.units / (room_a + room_b).units)
  slid = Lift {
    ..lift,
    hook_a: try Coordinate.of(hook_a),
    hook_b: try Coordinate.of(hook_a + span),
  }

  pieces = job.stage.pieces()
  for hook in Hook.all {
    now = support(pieces, slid, hook)
    if not now.is_within_ends() or now.is_worse_than(support(pieces, lift, hook)) { return none }
  }

  if lifting.check(job.mass, slid, crane).verdict == :passes { slid } else { none }
}

// The parts, lightest first, any one of which could be left for the next stage to let this lift
// pass, without taking all the steel from under a hook. The next lift carries it either way, and
// its steel is needed later.
pub fn offloads(job: Job, hoist: Hoist) -> List<Offload> {
  pieces = job.stage.pieces()
  supports = Hook.all.map(hook => (hook, support(pieces, hoist.lift, hook)))
  var found = List<Offload>()
  for part in job.stage.parts {
    own = mass.of_part(part)
    rest = job.mass.minus(own)
    strands_a_hook = supports.any(
      ((hook, was)) => was.minus(support(part.pieces(), hoist.lift, hook)).is_worse_than(was)
    )
    if strands_a_hook { continue }
    if rest.kilograms > 0 and lifting.check(rest, hoist.lift, hoist.crane).verdict == :passes {
      found.push(Offload { part: part.id(), name: part.name(), kilograms: own.kilograms })
    }
  }

  found.sorted_by(offload => offload.kilograms)
}
