import ./barge { date }
import ./outline { Steel }
import ./orders

test "no part of the steel can change under its order, but it can once that's taken back" {
  var hull = barge.hull()
  orders.place(edit hull, [10], date("2027-01-04"))
  keel = hull.pieces()[0]
  steel = each(
    Steel { ..keel.steel, kilograms: 10_001 },
    Steel { ..keel.steel, grade: :b },
    Steel { ..keel.steel, thickness: 12.1 },
  )
  expect revise(edit hull, Piece { ..keel, steel }) fails Refusal { .. }
  expect revise(edit hull, Piece { ..keel, name: "Flat keel" }) succeeds

  redated = Piece { ..keel, ordered_on: date(each("2027-01-03", "2027-01-05")) }
  expect revise(edit hull, Piece { ..redated, steel }) fails Refusal { .. }
  expect revise(edit hull, redated) succeeds
  expect revise(edit hull, Piece { ..keel, steel, ordered_on: none }) succeeds
}

test "a delete doesn't take a stage that has the piece's id, as one from another file may" {
  var hull = barge.hull()
  expect delete(edit hull, barge.plate(4, "Bracket", 100, (0, 0, 0))) fails Refusal { .. }
  expect hull == barge.hull()
}
