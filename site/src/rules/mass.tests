import ./barge

test "weight and balance roll up through every level" {
  mass = roll_up(barge.hull())
  expect mass.kilograms == 40_000

  // (20 + 36 + 40 + 300) / 40, (12 - 4) / 40 and (6 + 12 + 80) / 40.
  expect mass.center(:x) == 9.9 and mass.center(:y) == 0.2 and mass.center(:z) == 2.45
}

test "an empty stage weighs nothing and has no center" {
  mass = roll_up(Stage { id: 1, name: "Hull", days: 1 })
  expect mass.kilograms == 0 and mass.center(:x) is none
}

expect Mass { kilograms: 3, moment_y: -200 }.center(:y) == -0.67
