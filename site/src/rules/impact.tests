import ./barge
import ./regroup { Place }

// The lifts and then the pieces that a move's report lists.
fn reported(id: Id, into: Id) -> Text {
  var plan = barge.plan()
  _ = regroup.move(edit plan.hull, id, Place { into })
  impact = Impact.between(Survey(barge.plan()), Survey(plan))
  (impact.lifts.map(it => it.name) + impact.dates.map(it => it.after.piece.name)).join(", ")
}

test reported {
  10, 3 => ""
  10, 2 => "Keel"
  13, 1 => "Deck"
  3, 4  => "Aft block, Keel, Bilge"
  2, 4  => "Keel, Bilge, Bulkhead"
}
