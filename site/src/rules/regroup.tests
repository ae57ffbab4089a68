import ./barge
import ./mass

fn sketch(stage: Stage) -> Text {
  parts = stage.parts.map(part => match part {
    :piece(piece) => "{piece.id}"
    :stage(inner) => sketch(inner)
  })

  "{stage.id}({parts.join(" ")})"
}

fn after_move(id: Id, place: Place) -> Text? {
  var hull = barge.hull()
  if move(edit hull, id, place) { sketch(hull) } else { none }
}

expect sketch(barge.hull()) == "1(2(3(10 11) 12) 4(13))"

test "a part lands where it's put" {
  expect after_move(10, Place { into: 4 }) == "1(2(3(11) 12) 4(13 10))"
  expect after_move(13, Place { into: 3, before: 11 }) == "1(2(3(10 13 11) 12) 4())"
  expect after_move(3, Place { into: 4, before: 13 }) == "1(2(12) 4(3(10 11) 13))"
  expect after_move(4, Place { into: 1, before: 2 }) == "1(4(13) 2(3(10 11) 12))"
}

test "a move that makes no sense is refused" {
  expect after_move(2, Place { into: 2 }) is none
  expect after_move(2, Place { into: 3 }) is none
  expect after_move(1, Place { into: 4 }) is none
  expect after_move(10, Place { into: 13 }) is none
  expect after_move(99, Place { into: 1 }) is none
}

test "an ungrouped stage leaves its parts in its place" {
  var hull = barge.hull()
  expect ungroup(edit hull, 3) and sketch(hull) == "1(2(10 11 12) 4(13))"
  expect not ungroup(edit hull, 1) and not ungroup(edit hull, 10)
}

type NearbyId = Int where 1 <= it <= 14
type StageId = Int where 1 <= it <= 4

test "no run of moves changes the hull or loses a stage" (moves: List<(NearbyId, StageId)>) {
  var hull = barge.hull()
  for (id, into) in moves { _ = move(edit hull, id, Place { into }) }

  expect mass.roll_up(hull) == mass.roll_up(barge.hull())
  expect hull.pieces().sorted_by(piece => piece.id) == barge.hull().pieces()
  expect hull.stages().map(stage => stage.id).sorted() == [1, 2, 3, 4]
}
