import ./barge
import ./regroup { Place }

// The lifts and then the pieces that a move's report lists.
fn reported(id: Id, into: Id) -> Text {
  var plan = barge.plan()
  _ = regroup.move(edit plan.hull, id, Place { into })
  impact = Impact.between(Survey(barge.plan()), Survey(plan))
  (impact.lifts.map(it => it.name) + impact.dates.map(it => it.after.piece.name)).join(", ")
}

test reported {
  10, 3 => ""
  10, 2 => "Keel"
  13, 1 => "Deck"
  3, 4  => "Aft block, Keel, Bilge"
  2, 4  => "Keel, Bilge, Bulkhead"
}

test "a lift is reported if a hook loses its steel, even when no load changes" {
  var plan = barge.plan()
  plan.hull.edit_pieces(piece => if piece.id == 12 {
    barge.plate(12, "Lug", 1, (10, 0, 0))
  } else {
    piece
  })

  plan.hull.edit_stage(2, block => block.parts.push(:piece(barge.plate(20, "Shim", 50, (5, 0, 0)))))
  before = Survey(plan)
  expect regroup.move(edit plan.hull, 12, Place { into: 1 })
  [change] = Impact.between(before, Survey(plan)).lifts else panic("just one lift is reported")
  expect change.after == change.before and change.bare_hooks == [Hook.b]
}
