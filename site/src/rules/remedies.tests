import ./barge
import ./lifting { Crane }
import ./outline { Form, Part, Piece }
import ./plan { Plan }
import ./regroup { Place }
import ./survey { Survey }
import ./units { Tonnes }

test "a part is offered just if really leaving it off lets the lift pass" {
  var plan = barge.plan()
  (a, b) = (each(5, 108, 109, 200), each(44, 45, 60, 61, 100))
  plan.put_crane(Crane { ..plan.cranes[0], limit_a: Tonnes.units(a), limit_b: Tonnes.units(b) })

  // With pieces this long, either part alone has steel under both hooks.
  plan.hull.edit_pieces(piece => Piece { ..piece, form: Form { ..piece.form, length: 20 } })
  job = Survey(plan).jobs[1]
  offered = offloads(job, job.hoist else panic("the aft block is lifted"))
  for part in job.stage.parts {
    var tried = copy plan
    expect regroup.move(edit tried.hull, part.id(), Place { into: 1 })
    expect offered.any(it => it.part == part.id()) == not Survey(tried).jobs[1].is_flagged()
  }
}

test "emptying a stage isn't offered as a way to lift it" {
  var plan = barge.plan()
  expect regroup.move(edit plan.hull, 12, Place { into: 3 })
  plan.cranes[0].limit_a = 5
  job = Survey(plan).jobs[1]
  expect offloads(job, job.hoist else panic("the aft block is lifted")).is_empty()
}

type Spot = Int where 0 <= it <= 8
type Small = Int where 0 <= it <= 3

// A plate's middle, half its length and its weight. They're coarse, so that edges often meet hooks.
type Plates = List<(Spot, Small, Small)> where it.size <= 6

// The barge, with these plates as its aft block, which is lifted at 2 m and 6 m.
fn with_plates(plates: Plates, limit_a: Spot, limit_b: Spot) -> Plan {
  var plan = barge.plan()
  plan.cranes[0].limit_a = Tonnes.units(10 * limit_a + 5)
  plan.cranes[0].limit_b = Tonnes.units(10 * limit_b + 5)
  plan.hull.edit_stage(2, block => {
    block.lift = Lift { crane: 1, direction: :along, hook_a: 2, hook_b: 6, gear: 0 }
    block.parts = List.filled_by(plates.size, at => {
      (middle, half, weight) = plates[at]
      var piece =
        barge.plate(20 + at, "Plate", 1 + 1000 * weight, (Meters.units(100 * middle), 0, 0))
      piece.form.length = Meters.units(200 * half)
      Part.piece(piece)
    })
  })

  plan
}

// For each of the aft block's hooks, whether a plate is right under it, and whether it's between
// the ends of the steel.
fn supports(plan: Plan) -> List<Bool> {
  block = plan.hull.stages()[1]
  lift = block.lift else panic("the aft block is lifted")
  ends = block.pieces()
    .map(it => (2 * it.position.x - it.form.length, 2 * it.position.x + it.form.length))
  [2 * lift.hook_a, 2 * lift.hook_b].flat_map(at => [
    ends.any(((low, high)) => low <= at <= high),
    ends.any(((low, _)) => low <= at) and ends.any(((_, high)) => at <= high),
  ])
}

fn is_safe(tried: Plan, plan: Plan) -> Bool {
  (was, now) = (supports(plan), supports(tried))
  for at in 0..was.size {
    if was[at] and not now[at] { return false }
  }

  Survey(tried).jobs[1].mass.kilograms > 0 and not Survey(tried).jobs[1].is_flagged()
}

test "a remedy is offered only if, once it's made, the lift passes and each hook keeps its steel" (
  plates: Plates,
  limit_a: Spot,
  limit_b: Spot,
) {
  plan = with_plates(plates, limit_a, limit_b)
  job = Survey(plan).jobs[1]
  hoist = job.hoist else panic("the aft block is lifted")
  for part in job.stage.parts {
    var tried = copy plan
    expect regroup.move(edit tried.hull, part.id(), Place { into: 1 })
    expect offloads(job, hoist).any(it => it.part == part.id()) == is_safe(tried, plan)
  }

  if slide_hooks(job, hoist) is some(slid) {
    var tried = copy plan
    tried.hull.edit_stage(2, block => block.lift = slid)
    expect is_safe(tried, plan)
  }
}
