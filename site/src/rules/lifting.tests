const crane = Crane { id: 1, name: "Gantry", limit_a: 30, limit_b: 20 }
const lift = Lift { crane: 1, direction: :along, hook_a: 0, hook_b: 10, gear: 0 }

fn block(kilograms: Int, meters: Int) -> Mass {
  Mass { kilograms, moment_x: kilograms * meters * 100 }
}

test "the nearer hook carries more, and a hook may be right at its limit" {
  expect check(block(50_000, 4), lift, crane) == Check { load_a: 30, load_b: 20, verdict: :passes }
}

test "one kilogram too many fails, and shows" {
  expect check(block(50_001, 4), lift, crane)
    == Check { load_a: 30.1, load_b: 20.1, verdict: :overweight }
}

test "either hook can fail a block that the two could carry together" {
  expect check(block(40_000, 2), lift, crane)
    == Check { load_a: 32, load_b: 8, verdict: :overweight }
  expect check(block(40_000, 6), lift, crane)
    == Check { load_a: 16, load_b: 24, verdict: :overweight }
}

test "the gear counts against each hook" {
  expect check(block(40_000, 5), Lift { ..lift, gear: 0.5 }, crane)
    == Check { load_a: 20.5, load_b: 20.5, verdict: :overweight }
}

test "the crane can be either way round" {
  expect check(block(40_000, 6), Lift { ..lift, hook_a: 10, hook_b: 0 }, crane)
    == Check { load_a: 24, load_b: 16, verdict: :passes }
}

test "a lift from side to side goes by the center of gravity across the ship" {
  mass = Mass { ..block(20_000, 50), moment_y: 20_000 * -200 }
  expect check(mass, Lift { ..lift, direction: :across, hook_a: -4, hook_b: 4 }, crane)
    == Check { load_a: 15, load_b: 5, verdict: :passes }
}

test "even a light block tips if it isn't between the hooks" {
  expect check(block(10, each(-1, 11)), lift, crane).verdict == :tips
}

expect check(Mass {}, lift, crane) == Check { load_a: 0, load_b: 0, verdict: :passes }
