import ./barge { date, offset_barge, plate }
import ./lifting { Direction }
import ./marking
import ./survey { Survey }
import ./units { Coordinate, Kilograms }
import ./mass

fn sketch(part: Part) -> Text {
  match part {
    :piece(piece) => piece.name
    :stage(stage) => "{stage.name} [{stage.parts.map(inner => sketch(inner)).join(", ")}]"
  }
}

fn with_name(plan: Plan, id: Id, name: Name) -> Plan {
  var renamed = copy plan
  renamed.hull.edit_pieces(it => if it.id == id { Piece { ..it, name } } else { it })
  renamed.hull.edit_stage(id, it => it.name = name)
  renamed
}

// Returns why it's refused, if it is.
fn refusal(plan: Plan, id: Id) -> Text? {
  var changed = copy plan
  _ = mirror(edit changed, id, 0) catch refused {
    expect changed == plan
    return refused.reason
  }

  changed.validate()
  none
}

test "a piece's twin is the same but for its id, its name and its side" {
  var plan = barge.plan()
  twin = mirror(edit plan, 11, 10)
  expect twin == :piece(plate(14, "Bilge (mirrored)", 6000, (6, -2, 1)))
  expect sketch(:stage(plan.hull))
    == "Barge [Aft block [Bottom panel [Keel, Bilge, Bilge (mirrored)], Bulkhead], Fore block [Deck]]"
}

test "a stage's twin has all that's in it, and comes just after it" {
  var plan = offset_barge()
  _ = mirror(edit plan, 3, 0)
  plan.validate()
  expect sketch(plan.hull.parts[0])
    == "Aft block [Bottom panel [Keel, Bilge], Bottom panel (mirrored) [Keel (mirrored), Bilge (mirrored)], Bulkhead]"
}

test "an empty stage has an empty twin" {
  var plan = barge.plan()
  plan.hull.edit_stage(4, it => it.parts = [])
  expect sketch(mirror(edit plan, 4, 0)) == "Fore block (mirrored) []"
}

test "a piece on the centerline is refused, and so is any stage that holds it" {
  expect refusal(barge.plan(), each(10, 3, 2))
    == "Nothing was mirrored, since “Keel” is on the centerline."
}

test "the hull and a part that has gone are refused" {
  expect refusal(offset_barge(), each(1, 99)) == "That part is no longer in the outline."
}

test "a new name is refused if any piece or stage has it, with or without spaces around it" {
  name: Name = each("Bilge (mirrored)", "Bottom panel (mirrored)", "Aft block (mirrored)")
  plan = with_name(offset_barge(), each(1, 4, 12, 13), each("{name}", " {name}\u{3000}"))
  expect refusal(plan, 2) == "Nothing was mirrored, since the plan already has “{name}”."
}

test "a stage that holds both of a pair is refused, but one that has a name twice isn't" {
  plan = with_name(offset_barge(), 10, "Port plate")
  expect refusal(with_name(plan, 11, "Starboard plate"), 3)
    == "Nothing was mirrored, since the plan already has “Starboard plate”."
  expect refusal(with_name(plan, 11, "Port plate"), 3) is none
}

test "the twin of an ordered piece is still to order, with its grade's lead time" {
  var plan = offset_barge()
  marking.mark_ordered(edit plan, [10, 11], date("2027-03-01"))
  plan.lead_times[:a] = 45
  _ = mirror(edit plan, 3, 0)
  plan.validate()
  needs = Survey(plan).needs.filter(need => need.piece.steel.thickness == 12)
  expect needs.map(
    need => (Text(need.piece.name), need.piece.ordered_on is none, Int(need.lead_time))
  )
    == [
      ("Keel", false, 30), ("Bilge", false, 30), ("Keel (mirrored)", true, 45),
      ("Bilge (mirrored)", true, 45),
    ]
}

type Centimeters = Int where -100_000 <= it <= 100_000

fn at(centimeters: Centimeters) -> Coordinate { Coordinate.units(centimeters) }

test "a twin balances its part, and its lifts have the same loads and verdicts" (
  plates: [(Kilograms, Centimeters, Centimeters); 3],
  directions: [Direction; 2],
  hooks: (Centimeters, Centimeters),
) {
  if hooks.0 == hooks.1 { return }
  var plan = barge.plan()
  plan.hull.edit_pieces(it => {
    (kilograms, x, y) = plates.get(it.id - 10) else return it
    plate(it.id, it.name, kilograms, (at(x), at(y), 1))
  })

  for index, direction in directions {
    lift = Lift { crane: 1, direction, hook_a: at(hooks.0), hook_b: at(hooks.1), gear: 0.5 }
    plan.hull.edit_stage(2 + index, it => it.lift = lift)
  }

  if plates.any(it => it.2 == 0) {
    expect refusal(plan, 2) is not none
    return
  }

  _ = mirror(edit plan, 2, 0)
  plan.validate()
  jobs = Survey(plan).jobs
  for (part, twin) in [(jobs[1], jobs[3]), (jobs[2], jobs[4])] {
    expect twin.mass == mass.Mass { ..part.mass, moment_y: -part.mass.moment_y }
    expect twin.hoist is some(hoist) and hoist.check == part.hoist?.check
    expect (twin.start, twin.finish) == (part.start, part.finish)
  }
}

table Phrase | text: Str {
  port       | "port"
  starboard  | "Starboard"
  capitals   | "PORT"
  korean     | "용골"
  space      | " "
  dash       | "-"
  ending     | " (mirrored)"
}

// The second twin would be in the very place of the part, whose steel would be bought twice.
test "a twin can't be mirrored back onto its part, whatever that's called" (
  phrases: List<Phrase>,
  is_itself_a_twin: Bool,
) {
  name = phrases.map(it => it.text).join("") + if is_itself_a_twin { "2 (mirrored)" } else { "2" }
  id: Id = each(2, 3, 11)
  var plan = with_name(offset_barge(), id, name)
  twin = mirror(edit plan, id, 0)
  expect refusal(plan, twin.id()) == "Nothing was mirrored, since the plan already has “{name}”."
}
