import ./barge
import ./mass

fn sketch(stage: Stage) -> Text {
  parts = stage.parts.map(part => match part {
    :piece(piece) => "{piece.id}"
    :stage(inner) => sketch(inner)
  })

  "{stage.id}({parts.join(" ")})"
}

fn after_move(id: Id, place: Place) -> Text? {
  var hull = barge.hull()
  if move(edit hull, id, place) { sketch(hull) } else { none }
}

expect sketch(barge.hull()) == "1(2(3(10 11) 12) 4(13))"

test "a part lands where it's put" {
  expect after_move(10, Place { into: 4 }) == "1(2(3(11) 12) 4(13 10))"
  expect after_move(13, Place { into: 3, before: 11 }) == "1(2(3(10 13 11) 12) 4())"
  expect after_move(3, Place { into: 4, before: 13 }) == "1(2(12) 4(3(10 11) 13))"
  expect after_move(4, Place { into: 1, before: 2 }) == "1(4(13) 2(3(10 11) 12))"
}

test "a move that makes no sense is refused" {
  expect after_move(2, Place { into: 2 }) is none
  expect after_move(2, Place { into: 3 }) is none
  expect after_move(1, Place { into: 4 }) is none
  expect after_move(10, Place { into: 13 }) is none
  expect after_move(99, Place { into: 1 }) is none
}

test "an ungrouped stage leaves its parts in its place" {
  var hull = barge.hull()
  expect ungroup(edit hull, 3) and sketch(hull) == "1(2(10 11 12) 4(13))"
  expect not ungroup(edit hull, 1) and not ungroup(edit hull, 10)
}

type NearbyId = Int where 1 <= it <= 14
type StageId = Int where 1 <= it <= 4

test "no run of moves changes the hull or loses a stage" (moves: List<(NearbyId, StageId)>) {
  var hull = barge.hull()
  for (id, into) in moves { _ = move(edit hull, id, Place { into }) }

  expect mass.roll_up(hull) == mass.roll_up(barge.hull())
  expect hull.pieces().sorted_by(piece => piece.id) == barge.hull().pieces()
  expect hull.stages().map(stage => stage.id).sorted() == [1, 2, 3, 4]
}

// This model has no tree. Each part has a row, and a stage's parts are in the order of their rows.
data Row { id: Id, parent: Id }

fn sketch_rows(rows: [Row], id: Id) -> Text {
  if id >= 10 { return "{id}" }
  parts = rows.filter(row => row.parent == id).map(row => sketch_rows(rows, row.id))
  "{id}({parts.join(" ")})"
}

fn is_within(rows: [Row], id: Id, outer: Id) -> Bool {
  id == outer or rows.any(row => row.id == id and is_within(rows, row.parent, outer))
}

fn move_row(edit rows: List<Row>, id: Id, into: Id, before: Id?) -> Bool {
  from = rows.find_where(row => row.id == id) else return false
  if not is_within(rows, into, 1) or is_within(rows, into, id) { return false }
  rows.remove(from)
  to = rows.find_where(row => row.parent == into and row.id == before) else rows.size
  rows.insert(to, Row { id, parent: into })
  true
}

fn ungroup_row(edit rows: List<Row>, id: Id) -> Bool {
  into = rows.first_where(row => row.id == id)?.parent else return false
  for child in rows.filter(row => row.parent == id) { _ = move_row(edit rows, child.id, into, id) }

  rows.retain(row => row.id != id)
  true
}

type BargeId = Int where 1 <= it <= 4 or 10 <= it <= 13
type Regrouping = drag(id: BargeId, into: StageId, before: BargeId?) | dissolve(StageId)

test "regrouping agrees with a flat list, down to the order of the parts" (
  steps: List<Regrouping>,
) {
  var hull = barge.hull()
  var rows = [(2, 1), (3, 2), (10, 3), (11, 3), (12, 2), (4, 1), (13, 4)].map(
    ((id, parent)) => Row { id, parent }
  )
  for step in steps {
    match step {
      :drag(id, into, before) => {
        expect move(edit hull, id, Place { into, before }) == move_row(edit rows, id, into, before)
      }
      :dissolve(id) => { expect ungroup(edit hull, id) == ungroup_row(edit rows, id) }
    }

    expect sketch(hull) == sketch_rows(rows, 1)
  }
}
