import ./barge

fn nested(count: Int) -> Plan {
  var plan = barge.plan()
  for id in 100..100 + count - levels(barge.hull()) {
    plan.hull = Stage { id, name: "Outer", days: 1, parts: [:stage(copy plan.hull)] }
  }

  plan
}

fn tampered(from: Str, to: Str) -> Text { to_json(barge.plan()).replace(from, to) }

test "a plan reads back as it was saved, even at the greatest depth" {
  plan = nested(each(3, max_levels))
  expect from_json(to_json(plan)) == plan
}

test "a plan that would give wrong answers isn't opened" {
  expect from_json(tampered(`"id":11`, `"id":10`)) fails Refusal { .. }
  expect from_json(tampered(`"id":11`, `"id":2`)) fails Refusal { .. }
  expect from_json(tampered(`"crane":1`, `"crane":7`)) fails Refusal { .. }
  expect from_json(tampered(`"kilograms":6000`, `"kilograms":-6000`)) fails Refusal { .. }
  expect from_json(tampered(`"hook_b":10`, `"hook_b":0`)) fails Refusal { .. }
  expect from_json(to_json(nested(max_levels + 1))) fails Refusal { .. }
  expect from_json("a shopping list") fails Refusal { .. }
}

test "a grade has the lead time that was entered, even if that's none at all, or else its usual one" {
  var plan = barge.plan()
  plan.lead_times[:e] = 0
  expect Grade.all.map(grade => plan.lead_time(grade)) == [30, 35, 42, 0, 49, 56, 70, 35, 63, 77]
}

test "a crane is replaced by its id, and neither a crane nor a holiday can be listed twice" {
  var plan = barge.plan()
  jib = Crane { id: plan.unused_id(1), name: "Jib", limit_a: 5, limit_b: 6 }
  plan.put_crane(jib)
  plan.put_crane(Crane { ..jib, limit_b: 7 })
  expect plan.cranes.map(crane => crane.limit_b) == [11, 7]
  expect plan.validate() succeeds

  if each(true, false) {
    plan.cranes.push(jib)
  } else {
    plan.calendar.add(barge.plan().calendar.holidays[0])
  }

  expect plan.validate() fails Refusal { .. }
}

test "an order with no lead time isn't saved, and nor is a lead time with no order" {
  var plan = barge.plan()
  (ordered_on, kept_lead_time) = each<(PlanDate?, LeadTime?)>((plan.due, none), (none, 30))
  plan.hull.edit_pieces(piece => Piece { ..piece, ordered_on, kept_lead_time })
  expect plan.validate() fails Refusal { .. }
}
