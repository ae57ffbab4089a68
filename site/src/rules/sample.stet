// The plan that a first visit shows, which is an invented 84 m coastal tanker. One of its lifts is
// overweight on purpose, so that there's something to put right.
import time
import ./calendar { Calendar, date_of, week_of }
import ./holidays
import ./lifting { Crane, Direction, Lift }
import ./marking
import ./outline { Contour, Form, Grade, Part, Piece, Position, Stage, Steel }
import ./plan { Plan }
import ./schedule
import ./units { Id, Kilograms, Meters, Thickness }

const goliath = 1
const shop = 2

// Where a piece begins and ends along one axis, in meters.
type Span = (Int, Int)

const beam = (-7, 7)

// The hull is due some months after today, and the orders that fell due before today are placed.
pub fn tanker(today: time.Date) -> Plan {
  var plan = Plan { ..empty(today), hull: hull() }
  for need in schedule.needs(plan) {
    if need.order_by < today.day_number() {
      marking.mark_ordered(edit plan, [need.piece.id], date_of(week_of(need.order_by)))
    }
  }

  plan
}

pub fn empty(today: time.Date) -> Plan {
  // A clock may be far out, and a plan's dates have to be from 2000 to 2099.
  start = if 2001 <= today.year <= 2098 {
    today
  } else {
    time.Date { year: 2027, month: 1, day: 1 }
  }

  Plan {
    hull: Stage { id: 0, name: "New hull", days: 20 },
    due: date_of(week_of(start.day_number()) + 16 * 7 + 4),
    calendar: Calendar { holidays: holidays.korean() },
    cranes: [
      Crane { id: goliath, name: "Goliath crane", limit_a: 90, limit_b: 90 },
      Crane { id: shop, name: "Shop crane", limit_a: 45, limit_b: 35 },
    ],
  }
}

fn hull() -> Stage {
  bulkheads: List<Part> = [
    piece("Cofferdam bulkhead", 11_800, :a, 14, (66, 66), beam, (0, 7)),
    piece("Collision bulkhead", 13_200, :a, 14, (68, 68), beam, (0, 7)),
  ]

  parts: List<Part> = [
    stage("Aft body", 8, hooks(goliath, 8, 22), [stern(), engine_room()]),
    stage("H30 cargo block", 10, hooks(goliath, 32, 44), cargo_parts("H30", (28, 48))),
    stage("H40 cargo block", 14, hooks(goliath, 52, 64), cargo_parts("H40", (48, 68)) + bulkheads),
    bow(),
    deckhouse(),
  ]

  var whole = Stage { id: 0, name: "Hull 2714", days: 20, parts }
  var last_id = 0
  number(edit whole, edit last_id)
  whole
}

fn stern() -> Part {
  stage("S10 stern block", 9, hooks(shop, 3, 12), [
    piece("Stern shell", 22_400, :d, 14, (0, 12), beam, (2, 7), contour: :stern),
    piece("Steering flat", 11_300, :a, 12, (0, 12), beam, (2, 2), contour: :stern),
    piece("Poop deck", 11_900, :a, 12, (0, 12), beam, (7, 7), contour: :stern),
    piece("Skeg", 5_200, :e, 25, (4, 12), (0, 0), (0, 2)),
    piece("Aft peak bulkhead", 8_600, :a, 12, (12, 12), beam, (0, 7)),
  ])
}

fn engine_room() -> Part {
  along = (12, 28)
  stage("E20 engine block", 12, hooks(goliath, 15, 25), [
    stage("E20 engine bed", 7, hooks(shop, 14, 25), [
      piece("E20 bottom shell", 25_600, :a, 14, along, beam, (0, 0)),
      piece("Engine seating", 14_700, :e, 25, (14, 24), (-2, 2), (0, 2)),
    ]),
    piece("E20 port side", 13_400, :a, 14, along, (7, 7), (0, 7)),
    piece("E20 starboard side", 13_400, :a, 14, along, (-7, -7), (0, 7)),
    piece("Generator flat", 6_800, :a, 12, (16, 28), (2, 7), (4, 4)),
    piece("E20 main deck", 21_500, :a, 12, along, beam, (7, 7)),
  ])
}

fn cargo_parts(code: Str, along: Span) -> List<Part> {
  (aft, fore) = along
  [
    stage("{code} double bottom", 8, hooks(shop, aft + 4, fore - 3), [
      piece("{code} bottom shell", 32_100, :ah36, 14, along, beam, (0, 0)),
      piece("{code} center girder", 5_900, :ah36, 14, along, (0, 0), (0, 1)),
      piece("{code} tank top", 26_400, :a, 12, along, beam, (1, 1)),
    ]),
    stage("{code} deck panel", 4, hooks(shop, -5, 5, direction: :across), [
      piece("{code} port deck", 13_600, :dh36, 16, along, (2, 7), (7, 7)),
      piece("{code} starboard deck", 13_600, :dh36, 16, along, (-7, -2), (7, 7)),
    ]),
    piece("{code} port side", 16_900, :ah36, 14, along, (7, 7), (0, 7)),
    piece("{code} starboard side", 16_900, :ah36, 14, along, (-7, -7), (0, 7)),
    piece("{code} tank bulkhead", 9_200, :a, 12, (aft, aft), beam, (0, 7)),
  ]
}

fn bow() -> Part {
  along = (68, 84)
  stage("F50 bow block", 7, hooks(goliath, 70, 80), [
    piece("Bow shell", 30_800, :ah36, 14, along, beam, (0, 9), contour: :bow),
    piece("Fore peak floor", 13_900, :a, 12, along, beam, (0, 0), contour: :bow),
    piece("Forecastle deck", 14_200, :a, 12, along, beam, (9, 9), contour: :bow),
  ])
}

fn deckhouse() -> Part {
  stage("D60 deckhouse", 6, hooks(shop, 13, 21), [
    piece("Accommodation", 27_500, :a, 8, (12, 22), (-5, 5), (7, 13)),
    piece("Wheelhouse", 10_400, :a, 8, (16, 22), beam, (13, 16)),
    piece("Funnel casing", 4_300, :a, 8, (12, 15), (-2, 2), (13, 18)),
  ])
}

fn stage(name: Str, days: Int, lift: Lift, take parts: List<Part>) -> Part {
  :stage(Stage { id: 0, name, days, lift, parts })
}

fn hooks(crane: Id, a: Int, b: Int, direction: Direction = :along) -> Lift {
  Lift {
    crane,
    direction,
    hook_a: meters(a),
    hook_b: meters(b),
    gear: if crane == goliath { 1.5 } else { 0.5 },
  }
}

fn piece(
  name: Str,
  kilograms: Kilograms,
  grade: Grade,
  thickness: Thickness,
  x: Span,
  y: Span,
  z: Span,
  contour: Contour = :square,
) -> Part {
  :piece(Piece {
    id: 0,
    name,
    steel: Steel { kilograms, grade, thickness },
    position: Position { x: middle(x), y: middle(y), z: middle(z) },
    form: Form { length: extent(x), breadth: extent(y), height: extent(z), contour },
  })
}

fn meters(whole: Int) -> Meters { Meters.units(whole * 100) }
fn middle(span: Span) -> Meters { meters(span.0 + span.1).div(2, :down) }
fn extent(span: Span) -> Meters { meters(span.1 - span.0) }

// Gives every stage and piece an id of its own.
fn number(edit within: Stage, edit last_id: Int) {
  for edit part in within.parts {
    last_id += 1
    match edit part {
      :piece(inner) => inner.id = last_id
      :stage(inner) => {
        inner.id = last_id
        number(edit inner, edit last_id)
      }
    }
  }
}
