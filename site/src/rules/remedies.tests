import ./barge
import ./lifting { Crane }
import ./regroup { Place }
import ./survey { Survey }
import ./units { Tonnes }

test "a part is offered just if really leaving it off lets the lift pass" {
  var plan = barge.plan()
  (a, b) = (each(5, 108, 109, 200), each(44, 45, 60, 61, 100))
  plan.put_crane(Crane { ..plan.cranes[0], limit_a: Tonnes.units(a), limit_b: Tonnes.units(b) })
  job = Survey(plan).jobs[1]
  offered = offloads(job, job.hoist else panic("the aft block is lifted"))
  for part in job.stage.parts {
    var tried = copy plan
    expect regroup.move(edit tried.hull, part.id(), Place { into: 1 })
    expect offered.any(it => it.part == part.id()) == not Survey(tried).jobs[1].is_flagged()
  }
}

test "emptying a stage isn't offered as a way to lift it" {
  var plan = barge.plan()
  expect regroup.move(edit plan.hull, 12, Place { into: 3 })
  plan.cranes[0].limit_a = 5
  job = Survey(plan).jobs[1]
  expect offloads(job, job.hoist else panic("the aft block is lifted")).is_empty()
}

// The aft block's steel runs from 0 m to 12 m forward, and from 2 m to starboard to 3 m to port.
test "a hook is over the steel right up to its edge, in either direction" {
  block = barge.hull().stages()[1]
  along = Lift { crane: 1, direction: :along, hook_a: 0, hook_b: 12, gear: 0 }
  edges = each(along, Lift { ..along, direction: :across, hook_a: -2, hook_b: 3 })
  beyond = Lift { ..edges, hook_a: edges.hook_a - 0.01, hook_b: edges.hook_b + 0.01 }
  for hook in Hook.all {
    expect is_over_steel(block, edges, hook) and not is_over_steel(block, beyond, hook)
  }
}
