import ./barge { date }
import ./edits
import ./marking
import ./outline { Part, Steel }
import ./plan { from_json, to_json }

test "pieces share a line only if they're of one kind of steel, ordered on one day" {
  var plan = barge.plan()
  marking.mark_ordered(edit plan, [10, 13], date("2027-01-04"))
  (second, expected) = each(("2027-01-04", "Keel Bilge, Deck"), ("2027-01-05", "Keel, Bilge, Deck"))
  marking.mark_ordered(edit plan, [11], date(second))
  expect between(plan.hull, barge.hull()).map(line => line.names.join(" ")).join(", ") == expected
}

test "marking a piece, or correcting its name, date or lead time, takes nothing off order" {
  var plan = barge.plan()
  marking.mark_ordered(edit plan, [10], date("2027-01-04"))
  was = copy plan.hull
  marking.mark_ordered(edit plan, [11], date("2027-01-04"))
  marking.correct_lead_time(edit plan.hull, [10], 5)
  edits.revise(edit plan, Piece {
    ..was.pieces()[0],
    name: "Flat keel",
    ordered_on: date("2027-01-05"),
  })

  expect between(was, plan.hull).is_empty()
}

test "a line that outweighs the heaviest piece can be saved and read back" {
  parts = List.filled_by(2, id => Part.piece(barge.plate(id, "Slab", 10_000_000, (0, 0, 0))))
  var plan = Plan { ..barge.plan(), hull: Stage { id: 9, name: "Hull", days: 1, parts } }
  marking.mark_ordered(edit plan, [0, 1], date("2027-01-04"))
  plan.to_cancel = between(plan.hull, barge.hull())
  expect from_json(to_json(plan)).to_cancel.map(line => line.kilograms) == [20_000_000]
}

test "a piece that stays on order has just its surplus listed, unless its steel won't do" {
  var plan = barge.plan()
  marking.mark_ordered(edit plan, [10], date("2027-01-04"))
  keel = plan.hull.pieces()[0].steel
  (steel, expected) = each(
    (Steel { ..keel, kilograms: 9_999 }, "Keel (surplus) 1"),
    (Steel { ..keel, kilograms: 10_001 }, "Keel 10000"),
    (Steel { ..keel, kilograms: 9_999, grade: :b }, "Keel 10000"),
    (Steel { ..keel, kilograms: 9_999, thickness: 11 }, "Keel 10000"),
  )
  var now = copy plan.hull
  now.edit_pieces(piece => if piece.id == 10 { Piece { ..piece, steel } } else { piece })
  expect between(plan.hull, now).map(line => "{line.names.join(", ")} {line.kilograms}")
    == [expected]
}
