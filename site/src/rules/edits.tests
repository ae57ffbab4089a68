import ./barge { date }
import ./marking
import ./outline { Steel }

test "no part of the steel can change under its order, but it can once that's taken back" {
  var plan = barge.plan()
  marking.mark_ordered(edit plan, [10], date("2027-01-04"))
  keel = plan.hull.pieces()[0]
  steel = each(
    Steel { ..keel.steel, kilograms: 10_001 },
    Steel { ..keel.steel, grade: :b },
    Steel { ..keel.steel, thickness: 12.1 },
  )
  expect revise(edit plan, Piece { ..keel, steel }) fails Refusal { .. }
  expect revise(edit plan, Piece { ..keel, name: "Flat keel" }) succeeds

  redated = Piece { ..keel, ordered_on: date(each("2027-01-03", "2027-01-05")) }
  expect revise(edit plan, Piece { ..redated, steel }) fails Refusal { .. }
  expect revise(edit plan, redated) succeeds
  expect revise(edit plan, Piece { ..keel, steel, ordered_on: none }) succeeds
}

test "a delete doesn't take a stage that has the piece's id, as one from another file may" {
  var hull = barge.hull()
  expect delete(edit hull, barge.plate(4, "Bracket", 100, (0, 0, 0))) fails Refusal { .. }
  expect hull == barge.hull()
}

test "a piece that's given a new grade and a date at once keeps the new grade's lead time" {
  var plan = barge.plan()
  keel = plan.hull.pieces()[0]
  steel = Steel { ..keel.steel, grade: :ah36 }
  revise(edit plan, Piece { ..keel, steel, ordered_on: date("2027-01-04") })
  expect plan.hull.pieces().map(piece => piece.kept_lead_time) == [some(35), none, none, none]
}

test "a piece that's added keeps its grade's lead time only if it's on order" {
  var plan = barge.plan()
  mast = barge.plate(20, "Mast", 500, (0, 0, 0), grade: :ah36)
  add(edit plan, :piece(Piece { ..mast, ordered_on: date("2027-01-04") }), 1)
  add(edit plan, :piece(Piece { ..mast, id: 21 }), 1)
  expect plan.hull.pieces()[4..].map(piece => piece.kept_lead_time) == [some(35), none]
}
