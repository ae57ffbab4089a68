import ../rules/barge

test "a lift from side to side is drawn across the ship" {
  lift = Lift { crane: 1, direction: :across, hook_a: -1, hook_b: 3, gear: 0 }
  scene = Scene(barge.hull(), Point { x: 9.9, y: 0.2, z: 2.45 }, lift)
  expect scene.center.map(center => scene.position_at(center.x)) == 0.2
  expect scene.position_at(scene.x_of(3)) == 3
}
