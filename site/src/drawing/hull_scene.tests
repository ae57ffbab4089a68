import ../rules/barge

fn span_of(scene: Scene, piece: Int) -> (F64, F64) {
  bounds = Bounds(scene.faces.filter(face => face.piece == piece).flat_map(face => face.corners))
  (bounds.low.x, bounds.high.x)
}

test "from the side, the pieces and the center of gravity are drawn to one scale" {
  scene = Scene(barge.hull(), Camera { turn: 0, spread: 0 })

  // The keel runs from 0 m to 4 m.
  (zero, four) = span_of(scene, 10)
  meter = (four - zero) / 4.0
  expect ((span_of(scene, 13).1 - zero) / meter).to_fixed(2) == "17.00"
  expect scene.center.map(it => ((it.x - zero) / meter).to_fixed(2)) == "9.90"
}

test "the hull stays in the picture however it's turned and spread" {
  scene = Scene(barge.hull(), Camera { turn: each(-180, -90, 0, 35), spread: each(0, 100) })
  expect scene.faces.size == 4
  expect scene.faces.all(face => face.corners.all(it => 0.0 < it.x < width and 0.0 < it.y < height))
}
