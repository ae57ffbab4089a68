import ./barge

// The aft block's steel runs from 0 m to 12 m forward, and from 2 m to starboard to 3 m to port.
test "a hook is over the steel right up to its edge, in either direction" {
  block = barge.hull().stages()[1]
  along = Lift { crane: 1, direction: :along, hook_a: 0, hook_b: 12, gear: 0 }
  edges = each(along, Lift { ..along, direction: :across, hook_a: -2, hook_b: 3 })
  beyond = Lift { ..edges, hook_a: edges.hook_a - 0.01, hook_b: edges.hook_b + 0.01 }
  for hook in Hook.all {
    expect is_over_steel(block, edges, hook) and not is_over_steel(block, beyond, hook)
  }
}
